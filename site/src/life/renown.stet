// Word gets round of each ransom, and the crowd keeps farther from a gang the more it has won.
import shading { mix, vec2 }
import ./terrace { Gang, Obstacle }

const fading_seconds: F32 = 130
const least_radius: F32 = 5
const greatest_radius: F32 = 27
const radius_per_fruit: F32 = 0.36

// `takings` is the fruit that the gang has won, counting less as time passes. The radius of its
// territory follows that smoothly.
pub type Renown { pub readonly takings: F32 = 0, radius: F32 = least_radius }

pub fn Renown.new() -> Renown { Renown {} }

pub fn Renown.add(edit self, ransom: Int) { @takings += F32(ransom) }

// The talk is mostly of the leading gang, so one that has half its takings is a quarter as feared.
pub fn Renown.pass_time(edit self, seconds: F32, leaders_takings: F32) {
  @takings *= (-seconds / fading_seconds).exp()
  share = @takings / max(leaders_takings, 1)
  earned = min(least_radius + @takings * share * radius_per_fruit, greatest_radius)
  @radius = mix(earned, @radius, (-seconds).exp())
}

pub fn Renown.territory(self, gang: Gang) -> Obstacle {
  Obstacle { center: gang.tree + vec2(0, 2), radii: vec2(1, 0.68) * @radius }
}
