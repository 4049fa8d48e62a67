// The page. It steps the world and draws it on each frame.
import browser
import gpu
import graphics
import shading { vec2 }
import ./draw/painter { Painter }
import ./play/show
import ./play/stage { Stage }

var screen: HTMLCanvasElement? = none
var has_gpu: Bool? = none

// A browser may take its GPU away, as after a long sleep, and then have none for a while.
task find_gpu {
  loop {
    @has_gpu = await gpu.start()
    if @has_gpu == true {
      await gpu.lost()
      @has_gpu = none
    }

    await sleep(2s)
  }
}

task play {
  run while @has_gpu == true and @screen is some(canvas)

  var painter = Painter()
  var world =
    show.first_scene(Stage.to_suit(vec2(F32(canvas.client_width), F32(canvas.client_height))))
  var last_frame = await Window.next_frame()
  loop {
    now = await Window.next_frame()

    // A hidden tab gets no frames, so the gap is limited.
    world.step(F32(min(now - last_frame, 100.0) / 1000))
    last_frame = now
    graphics.resize_to_display(canvas)
    painter.draw(canvas, world, world.stage.camera(vec2(F32(canvas.width), F32(canvas.height))))
  }
}

view Page() {
  <main>
    <canvas role="img" aria-label="An octopus in crayon" on.mount={@screen = element}></canvas>
    if @has_gpu == false { <p>"This page needs WebGPU."</p> }
  </main>
}
