import shading { Vec2 }
import ../fit/gauge { Gauge }
import ../fit/sketches { Subject }
import ../rules/row { Stitch }
import ../testing/cardigans { knitted, scarf }

test "a row is written sleeve by sleeve" {
  var row = Row(8), planned = List<Planned>()
  zero = Vec2.zero()
  for (sleeve, move) in [
    (1, Move.knit(0)), (0, :merge(1, 2)), (1, :knit(3)), (1, :increase), (1, :knit(4)),
  ] {
    row.add(Stitch { move, ball: 0 })
    planned.push(Planned {
      move,
      at: zero,
      across: zero,
      rise: zero,
      sleeve,
      strip: 0,
      is_purl: false,
    })
  }

  row.close()
  expect directions_for(row, planned) == "k2tog · k2, m1, k1 · bind off 3"
  expect arithmetic(row) == "8 + 1 − 4 = 5 stitches"
}

// What a person does on reading each direction: the loops that it uses up, and those that it makes.
table Step      | uses: Int | makes: Int {
  add           | 0         | 1
  knit          | 1         | 1
  knit_together | 2         | 1
  add_purl      | 0         | 1
  purl          | 1         | 1
  purl_together | 2         | 1
  cast_on       | 0         | 1
  bind_off      | 1         | 0
}

fn steps_for(word: Str) -> List<Step> {
  if word == "m1" { return [:add] }
  if word == "k2tog" { return [:knit_together] }
  if word == "m1p" { return [:add_purl] }
  if word == "p2tog" { return [:purl_together] }
  for (prefix, step) in [
    ("k", Step.knit),
    ("p", :purl),
    ("cast on ", :cast_on),
    ("bind off ", :bind_off),
  ] {
    if word.strip_prefix(prefix)?.to_int() is some(times) { return List.filled(times, step) }
  }

  panic("nobody could follow '{word}'")
}

// The steps of each part that the dots separate.
fn follow(directions: Str) -> List<List<Step>> {
  if directions.is_empty() { return [] }
  directions.split_text(" · ").map(part => part.split_text(", ").list().flat_map(steps_for))
}

test "the directions purl the collar and the cuff" {
  expect written_rows(scarf().0).map(row => row.directions)
    == ["cast on 3", "p3", "k3", "k3", "k3", "k3", "p3", "p3", "bind off 3"]
}

test "each row's directions use up the row before, and make the count that's beside them" (
  seed: u32,
  gauge: Gauge,
) {
  set_time_limit(120s)
  (body, collar) = each(Subject.all).draw(seed)
  var on_needles = 0
  for index, written in written_rows(knitted(body, collar, gauge)) {
    steps = follow(written.directions).flat_map(part => part)
    expect written.number == index + 1
    expect steps.sum(step => step.uses) == on_needles
    on_needles = steps.sum(step => step.makes)
    expect written.stitches == on_needles
    expect written.increases == steps.count(step => step.makes > step.uses)
    expect written.decreases == steps.count(step => step.makes < step.uses)
  }

  expect on_needles == 0
}

test "each sleeve's directions give its own stitches, in order" (seed: u32, gauge: Gauge) {
  set_time_limit(120s)
  (body, collar) = each(Subject.all).draw(seed)
  knitter = knitted(body, collar, gauge)
  written = written_rows(knitter)
  for number in 0..written.size {
    planned = knitter.pattern.row(number)
    sleeves = Set.of(planned.map(stitch => stitch.sleeve)).keys().sorted()
    expect follow(written[number].directions).filter(part => not part.has(:bind_off))
      == sleeves.map(
        sleeve => planned
          .filter(stitch => stitch.sleeve == sleeve)
          .map(stitch => step_of(stitch, number))
      )
  }
}

fn step_of(stitch: Planned, row: Int) -> Step {
  match stitch.move {
    :increase if row == 0 => :cast_on
    :increase => if stitch.is_purl { :add_purl } else { :add }
    :knit(_) => if stitch.is_purl { :purl } else { :knit }
    :merge(_, _) => if stitch.is_purl { :purl_together } else { :knit_together }
  }
}
