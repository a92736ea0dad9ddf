// Points and outlines in a window's own units. As in SVG, y grows downward.

pub const full_turn = 6.283185307179586

pub data Point { x: F64, y: F64 }

pub fn point(x: F64, y: F64) -> Point { Point { x, y } }

// A direction is a fraction of a turn, clockwise from straight up.
pub fn Point.toward(self, turn: F64, distance: F64) -> Point {
  angle = turn * full_turn
  point(@x + distance * angle.sin(), @y - distance * angle.cos())
}

pub fn Point.distance_to(self, other: Point) -> F64 {
  (across, down) = (@x - other.x, @y - other.y)
  (across * across + down * down).sqrt()
}

pub fn Point.in_path(self) -> Text { "{@x.to_fixed(1)} {@y.to_fixed(1)}" }

// Returns the SVG path of a closed outline.
pub fn polygon(corners: [Point]) -> Text { "M{corners.map(it => it.in_path()).join("L")}Z" }

// Returns the number, from `low` to `high`, at which `is_short` stops being true.
pub fn bisect(low: F64, high: F64, is_short: fn(F64) -> Bool) -> F64 {
  var below = low, above = high
  for _ in 0..24 {
    middle = (below + above) / 2.0
    if is_short(middle) { below = middle } else { above = middle }
  }

  (below + above) / 2.0
}
