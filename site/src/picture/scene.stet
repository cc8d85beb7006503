// Draws one frame.
import browser
import graphics { Frame }
import shading { Camera2d, black }
import ./daylight { Daylight }
import ./ground
import ./sky

pub fn draw(canvas: HTMLCanvasElement, view: Camera2d, seconds: F64) {
  day = Daylight(seconds)
  Frame.new(canvas).render_to_screen(black, (edit pass) => {
    pass.camera = view
    pass.fill(pixel => {
      at = pixel.position_2d()
      if at.y < 0 { sky.color_at(at, day) } else { ground.color_at(at, day.time) * day.light }
    })
  })
}
