// The gangs' trees, the flower beds, and the thicket around the terrace.
import shading { Rgb, Vec2, random, srgb, vec2, white }
import ../life/terrace { Gang, Place }
import ./sketch { Sketch, pick, scatter }

const bark = srgb(0x7a5640)
const dark_leaf = srgb(0x24644a)
const light_leaf = srgb(0x62ae52)
const petals = [srgb(0xff7fa8), srgb(0xfff3e0), srgb(0xffc04a), srgb(0xe8508a)]

// A gang is known by the color of its tree's blossom.
pub fn color_of(gang: Gang) -> Rgb {
  colors = [srgb(0xf2573a), srgb(0xa882f0), srgb(0xffd23c)]
  colors[Int(gang)]
}

pub fn all() -> List<Sketch> {
  beds = flower_bed(Place.roses.at + vec2(0, 5), 10) + flower_bed(Place.lilies.at + vec2(0, 6), 40)
  Gang.all.map(tree) + beds + thicket() + palms()
}

fn tree(gang: Gang) -> Sketch {
  var sketch = Sketch { at: gang.tree, finish: :solid }
  for side in [vec2(-1, 1), vec2(1, 1)] {
    sketch.limb(vec2(0.6, 1.4) * side, vec2(3.2, 0) * side, 1, bark * 0.85, taper: 0.4)
    sketch.limb(vec2(0.3, 7) * side, vec2(6, 14) * side, 1, bark * 0.85, taper: 0.5)
  }

  sketch.limb(vec2(0, 0.8), vec2(0.3, 13), 1.9, bark, taper: 0.6)
  sketch.sway = 0.18

  // The crown is built from the bottom up, so that each clump is lighter than the one behind it.
  for clump in 0..34 {
    seed = Int(gang) * 1000 + clump * 20
    rise = F32(clump) / 33
    spread = (1 - rise * rise * 0.85).sqrt() * 10
    center = vec2((F32(clump % 5) / 2 - 1) * spread, 13.5 + rise * 6.5) + scatter(seed) * 1.2
    leaves = dark_leaf.mix(light_leaf, rise + random(seed) * 0.3)
    blossom = color_of(gang) * (0.4 + rise * 0.45 + random(seed + 9) * 0.15)
    color = if random(seed + 8) * 0.6 + 0.1 < rise { blossom } else { leaves }
    sketch.add(:bush, center, vec2(3.7, 2.7), color, tilt: random(seed) * 0.6 - 0.3)
    add_blossom(edit sketch, center + vec2(0, 0.6), vec2(3, 1.9), color_of(gang), seed)
  }

  sketch
}

fn add_blossom(edit sketch: Sketch, center: Vec2, spread: Vec2, color: Rgb, seed: Int) {
  sketch.finish = :flat
  for flower in seed + 1..seed + 7 {
    tint = color.mix(white, random(flower) * 0.14)
    sketch.dot(center + scatter(flower) * spread, 0.3 + random(flower) * 0.4, tint)
  }

  sketch.finish = :solid
}

fn flower_bed(center: Vec2, seed: Int) -> List<Sketch> {
  List.filled_by(9, index => {
    at = center + vec2(F32(index) * 2.6 - 10.4, random(seed + index) * 1.6)
    var sketch = Sketch { at, finish: :solid, sway: 0.08 }
    sketch.add(:bush, vec2(0, 1.1), vec2(2.3, 2), dark_leaf.mix(light_leaf, 0.15))
    add_blossom(edit sketch, vec2(0, 1.6), vec2(1.7, 1.2), pick(petals, seed + index), index * 9)
    sketch
  })
}

// It reaches far to each side, for wide windows, and has gaps for the paths to the gates.
fn thicket() -> List<Sketch> {
  var shrubs = List<Sketch>()
  for column in -10..40 {
    for row in 0..16 {
      seed = (column + 10) * 100 + row * 7
      at = vec2(F32(column) * 6.2 - 2, F32(row) * 6.3 + 1) + scatter(seed) * 1.5
      is_beside = (at.x < -3 or at.x > F32(terrace.width) + 3) and not 33 < at.y < 46
      if is_beside or at.y > F32(terrace.depth) + 6.5 { shrubs.push(shrub(at, seed)) }
    }
  }

  shrubs
}

fn shrub(at: Vec2, seed: Int) -> Sketch {
  var sketch = Sketch { at, scale: 0.9 + random(seed) * 0.3, finish: :solid, sway: 0.1 }
  green = dark_leaf.mix(light_leaf, random(seed + 1) * 0.45)
  sketch.add(:bush, vec2(0, 2), vec2(4.8, 3.4), green * 0.8)
  sketch.add(:bush, vec2(0, 3.2) + scatter(seed) * 0.7, vec2(3.3, 2.2), green * 1.15, tilt: 0.2)
  if random(seed + 2) < 0.3 {
    add_blossom(edit sketch, vec2(0, 3), vec2(3.2, 2), pick(petals, seed), seed)
  }

  sketch
}

fn palms() -> List<Sketch> {
  spots = [vec2(-3, 12), vec2(-19, 26), vec2(-7, 68), vec2(180, 14), vec2(196, 24), vec2(183, 70)]
  spots.map(palm)
}

// It leans in toward the terrace.
fn palm(at: Vec2) -> Sketch {
  var sketch = Sketch { at, facing: if at.x < 0 { 1 } else { -1 }, finish: :solid }
  var top = Vec2.zero()
  for joint in 0..8 {
    above = top + vec2(F32(joint) * 0.13, 2.3)
    sketch.limb(above, top, 0.75, bark * 1.6, taper: 0.75)
    top = above
  }

  for frond in 0..9 {
    var tip = top, reach = shading.direction(F32(frond) * 0.46 - 0.27) * 2.2
    for joint in 0..4 {
      sketch.sway = F32(joint) * 0.08
      color = dark_leaf.mix(light_leaf, 0.35 + F32(frond % 3) * 0.3)
      sketch.limb(tip, tip + reach, 0.9 - F32(joint) * 0.17, color, taper: 0.75)
      tip += reach
      reach.y -= 0.6
    }
  }

  sketch
}
