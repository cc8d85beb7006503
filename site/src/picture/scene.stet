// Draws one frame: first the light, then the ground under it, and then all that stands on it.
import browser
import gpu
import graphics { Frame }
import shading { Camera2d, Vec2, black }
import ../life/world { World }
import ./bubbles
import ./daylight { Daylight }
import ./drifters
import ./effects
import ./figures
import ./ground
import ./lighting
import ./plants
import ./shape { Shape }
import ./sketch { Sketch }
import ./sky
import ./stonework
import ./territories

// The scenery never changes, so it's sketched once.
pub type Scene { scenery: List<Sketch> }

pub fn Scene.new() -> Scene { Scene { scenery: plants.all() + stonework.all() } }

// `marked` is the spot to ring, if the viewer is looking at someone.
pub fn Scene.draw(self, canvas: HTMLCanvasElement, view: Camera2d, world: World, marked: Vec2?) {
  day = Daylight(world.ticker.seconds())
  sketches = @scenery + moving_scenery(day) + figures.all(world, day.time)
  shapes = gpu.Buffer.of(sketch.far_to_near(sketches) + signs(world, day.time, marked))
  wear = ground.wear_grid(world.lawn.wear)
  gangs = territories.of(world)
  var frame = Frame.new(canvas)
  light_map = lighting.draw_map(edit frame, view, shapes, day)
  pixel_size = view.size.y / F32(frame.height)

  frame.render_to_screen(black, (edit pass) => {
    pass.camera = view
    pass.fill(pixel => {
      at = pixel.position_2d()
      if at.y < 0 { return sky.color_at(at, day) }
      var color = ground.color_at(at, wear, day.time)
      for territory in gangs { color = territory.paint_over(color, at, day.time) }
      color * lighting.on_ground(light_map.sample(pixel.uv), at, day)
    })

    pass.draw_quads(
      shapes,
      :alpha,
      shape => shape.quad(day.time),
      (pixel, shape) => {
        texel = light_map.sample((pixel.position_2d() - view.top_left) / view.size)
        shape.color_at(pixel, lighting.on_figure(texel, day), pixel_size)
      },
    )
  })
}

// What's drawn over the figures. The threads come first, and then the sparkles of what's being
// tossed, so that neither hides a tag.
fn signs(world: World, time: F32, marked: Vec2?) -> List<Shape> {
  var sketches = bubbles.all(world, time) + effects.all(world, time)
  if marked is some(at) { sketches.push(bubbles.marker(at, time)) }
  sketch.far_to_near(bubbles.threads(world))
    + sketch.far_to_near(sketches).sorted_by(shape => shape.form != :star)
}

fn moving_scenery(day: Daylight) -> List<Sketch> {
  stonework.lanterns.map(at => stonework.lantern(at, day.lamps))
    + [stonework.fountain(day.time)]
    + drifters.all(day)
}
