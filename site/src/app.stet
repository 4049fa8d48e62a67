// The page. It steps the world and draws it on each frame.
import browser
import graphics
import shading { Vec2, vec2 }
import ./draw/painter { Painter }
import ./page/cupboard { Refusal }
import ./page/dialogs
import ./page/echoes
import ./page/graphics_card
import ./page/heading { Heading }
import ./page/keys
import ./page/pointer
import ./page/session
import ./page/show_runner
import ./page/toolbar { Toolbar }
import ./page/viewport

var screen: HTMLCanvasElement? = none

task play {
  run while graphics_card.is_there == true and @screen is some(canvas)

  var painter = Painter()
  var last_frame = await Window.next_frame()
  loop {
    now = await Window.next_frame()

    // A hidden tab gets no frames, so the gap is limited.
    seconds = F32(min(now - last_frame, 100.0) / 1000)
    last_frame = now
    viewport.resize(vec2(F32(max(canvas.client_width, 1)), F32(max(canvas.client_height, 1))))
    session.advance(seconds, viewport.is_zoomed() or dialogs.is_any_open())
    graphics.resize_to_display(canvas)
    painter.draw(
      canvas,
      session.world,
      session.album,
      crayon_tip(),
      viewport.camera(session.world.stage),
    )
  }
}

fn crayon_tip() -> Vec2? {
  show_runner.crayon_tip() else keys.crayon_tip else session.world.drawing.stroke.last()?.at
}

view Page() {
  <main
    class="light"
    on.mount={echoes.keep_from_buttons()}
    on.pointerdown={echoes.press(event)}
    on.pointerup={echoes.lift(event)}
  >
    <Heading/>
    <Tabletop/>
    <Toolbar/>
  </main>
}

view Tabletop() {
  <div class="tabletop">
    <canvas
      role="application"
      tabindex="0"
      aria-label="A creature in crayon, and its knitting. Drag to draw, and tap its head. The collar goes round the face."
      class.zoomed={viewport.is_zoomed()}
      on.mount={@screen = element}
      on.pointerdown={if not echoes.is_echo(event) { pointer.press(event) }}
      on.pointermove={pointer.move(event)}
      on.pointerup={pointer.lift(event)}
      on.pointercancel={pointer.cancel(event)}
      on.keydown={keys.press(event)}
      on.keyup={if event.key == "Tab" { keys.pick_up() }}
      on.blur={keys.put_away()}
      on.wheel.prevent={pointer.turn_wheel(event)}
    ></canvas>
    <Refusal/>
    if graphics_card.is_there == false { <p>"This page needs WebGPU."</p> }
  </div>
}
