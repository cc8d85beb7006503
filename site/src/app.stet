// The page.
import browser
import gpu
import graphics
import shading { vec2 }
import ./camera
import ./picture/scene { Scene }

var screen: HTMLCanvasElement? = none
var has_gpu: Bool? = none

// A browser may take its GPU away, as after a long sleep, and then have none for a while.
task find_gpu {
  loop {
    @has_gpu = await gpu.start()
    if @has_gpu == true {
      await gpu.lost()
      @has_gpu = none
    }

    await sleep(2s)
  }
}

task play {
  run while @has_gpu == true and @screen is some(canvas)

  scene = Scene()
  loop {
    now = await Window.next_frame()
    graphics.resize_to_display(canvas)
    scene.draw(
      canvas,
      camera.view_in(vec2(F32(canvas.width), F32(canvas.height))),
      60.0 + now / 1000.0,
    )
  }
}

view Page() {
  <main>
    <canvas
      role="img"
      aria-label="A garden terrace above the sea."
      on.mount={@screen = element}
    ></canvas>
    if @has_gpu == false { <p role="alert">"This page needs WebGPU."</p> }
  </main>
}
