// Knits a body to its end, with no sheet round it.
import shading { vec2 }
import ../fit/body { Body, Dab }
import ../fit/gauge { Gauge }
import ../fit/pattern { Pattern }
import ../play/basket { Basket }
import ../play/knitter { Knitter }

// `watch` sees the knitter after each frame.
pub fn watch_knitting(
  body: Body,
  collar: Dab,
  gauge: Gauge,
  watch: fn(Knitter),
  frame: Duration = 100ms,
) -> ignorable Knitter {
  seconds = F32(frame.ms()) / 1000
  var knitter = Knitter(body, Pattern(body, collar, gauge)), basket = Basket(vec2(-50, 200), 1)
  while not knitter.is_done() {
    knitter.step(seconds, body, edit basket)
    basket.step(seconds)
    watch(knitter)
  }

  knitter
}

pub fn knitted(body: Body, collar: Dab, gauge: Gauge, frame: Duration = 1s) -> Knitter {
  watch_knitting(body, collar, gauge, _ => {}, frame: frame)
}

// A scarf that's three stitches wide and eight rows long.
pub fn scarf() -> (Knitter, Body) {
  var body = Body(80, 40)
  body.paint(Dab { at: vec2(10, 20), radius: 8 }, Dab { at: vec2(56, 20), radius: 8 })
  (knitted(body, Dab { at: vec2(10, 20), radius: 13 }, :plump), body)
}
