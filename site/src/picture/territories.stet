// The ground that the crowd avoids is strewn with the gang's petals, and ringed in its color.
import shading { Rgb, Vec2, abs, floor, fract, noise, sin, smoothstep, vec2 }
import ../life/terrace { Gang, Obstacle }
import ../life/world { World }
import ./plants

pub data Territory { area: Obstacle, color: Rgb }

// They're in an array, which a shader can capture.
pub fn of(world: World) -> [Territory; 3] {
  [territory(world, :flame), territory(world, :jacaranda), territory(world, :cassia)]
}

fn territory(world: World, gang: Gang) -> Territory {
  Territory { area: world.territories()[Int(gang)], color: plants.color_of(gang) }
}

pub fn Territory.paint_over(self, ground: Rgb, at: Vec2, time: F32) -> Rgb {
  reach = @area.reach(at)
  if reach > 1.1 { return ground }

  offset = (at - @area.center) / @area.radii
  from_edge = (reach - 1) * @area.radii.x
  dashes = smoothstep(-0.5, -0.2, sin(offset.y.atan2(offset.x + 1e-4) * 30 + time))
  ring = smoothstep(0.4, 0.25, abs(from_edge)) * dashes
  inside = smoothstep(0.1, -0.1, from_edge)
  (ground * (1 - inside * 0.16)).mix(
    @color,
    max(ring * 0.85, inside * petals(at) * (1 - reach * 0.5)),
  )
}

fn petals(at: Vec2) -> F32 {
  on_grid = at * vec2(0.55, 0.8)
  cell = on_grid.map(floor)
  spot = vec2(noise(cell * 3), noise(cell * 19)) * 0.6 + 0.2
  smoothstep(0.2, 0.13, (on_grid.map(fract) - spot).length())
    * smoothstep(0.35, 0.45, noise(cell * 7))
}
