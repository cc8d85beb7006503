// The one world that the page shows, and the loop that moves and draws it.
import browser
import gpu
import graphics
import shading { vec2 }
import ./camera
import ./life/ticker { ticks_per_second }
import ./life/world { World }
import ./picture/scene { Scene }

// A hidden tab gets no frames, and the world doesn't try to make up for them.
const longest_frame_ms = 100.0

pub var has_gpu: Bool? = none

// The page opens on a morning that's under way, so that there's something to see at once.
pub fn opening_world() -> World {
  var world = World(1)
  world.run(50)
  world
}

// A browser may take its GPU away, as after a long sleep, and then have none for a while.
task find_gpu {
  loop {
    @has_gpu = await gpu.start()
    if @has_gpu == true {
      await gpu.lost()
      @has_gpu = none
    }

    await sleep(2s)
  }
}

// Nothing is kept on the GPU between frames, so the world outlasts the loss of one.
pub fn play(canvas: HTMLCanvasElement) {
  scene = Scene()
  var world = opening_world()
  var last_frame = await Window.next_frame(), ticks_owed = 0.25
  loop {
    now = await Window.next_frame()
    ticks_owed += min(now - last_frame, longest_frame_ms) / 1000.0 * F64(ticks_per_second)
    last_frame = now
    while ticks_owed >= 1.0 {
      world.step()
      ticks_owed -= 1.0
    }

    if @has_gpu == true {
      graphics.resize_to_display(canvas)
      scene.draw(canvas, camera.view_in(vec2(F32(canvas.width), F32(canvas.height))), world)
    }
  }
}
