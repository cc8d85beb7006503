// A number for each point of a grid that covers the terrace.
import shading { Vec2, clamp, fract, mix, vec2 }
import ./terrace

// The points are `spacing` apart, and `values` has them in rows from the north-west corner.
pub data Field { spacing: F32, columns: Int, rows: Int, values: List<F32> }

pub fn Field.new(spacing: Int, value: F32) -> Field {
  (columns, rows) = (terrace.width / spacing + 1, terrace.depth / spacing + 1)
  Field { spacing: F32(spacing), columns, rows, values: List.filled(columns * rows, value) }
}

pub fn Field.point(self, index: Int) -> Vec2 {
  vec2(F32(index % @columns), F32(index / @columns)) * @spacing
}

// The index of the point to the north-west of `at`, and how far `at` is toward the next ones.
fn Field.locate(self, at: Vec2) -> (Int, Vec2) {
  x = clamp(at.x / @spacing, 0, F32(@columns) - 1.001)
  y = clamp(at.y / @spacing, 0, F32(@rows) - 1.001)
  (y.to_int_clamped() * @columns + x.to_int_clamped(), vec2(fract(x), fract(y)))
}

// Blends the four points around `at`.
pub fn Field.sample(self, at: Vec2) -> F32 {
  (north, part) = @locate(at)
  south = north + @columns
  mix(
    mix(@values[north], @values[north + 1], part.x),
    mix(@values[south], @values[south + 1], part.x),
    part.y,
  )
}

// Shares `amount` among the four points around `at`.
pub fn Field.deposit(edit self, at: Vec2, amount: F32) {
  (north, part) = @locate(at)
  for (west, share) in [(north, 1 - part.y), (north + @columns, part.y)] {
    @values[west] += amount * share * (1 - part.x)
    @values[west + 1] += amount * share * part.x
  }
}

pub fn Field.downhill(self, at: Vec2) -> Vec2 {
  (east, south) = (vec2(1, 0), vec2(0, 1))
  vec2(@sample(at - east) - @sample(at + east), @sample(at - south) - @sample(at + south))
    .normalize_or_zero()
}
