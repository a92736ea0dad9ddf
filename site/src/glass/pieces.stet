// The colored shapes that the pictures are made of.
import ./arch
import ./geometry { Point, point, polygon }

pub table Color | fill: Literal {
  white         | "#fffdf4"
  cream         | "#ffefb8"
  yellow        | "#ffd84d"
  gold          | "#f7b32b"
  orange        | "#f2802b"
  ruby          | "#d22f45"
  rose          | "#f28a8f"
  violet        | "#8248b8"
  indigo        | "#3f38c4"
  night         | "#22297a"
  cobalt        | "#2461cf"
  azure         | "#3d9be9"
  sky           | "#8fd3f4"
  teal          | "#14a3a8"
  pine          | "#14714b"
  green         | "#2fa352"
  lime          | "#93cf45"
  amber         | "#c47a2c"
  brown         | "#864620"
}

// `path` is in SVG's notation. A picture is a list of these, with the farthest first.
pub data Piece { path: Text, color: Color }

pub fn piece(color: Color, path: Text) -> Piece { Piece { path, color } }

// Fills the window with rays from its heart, which take the colors in turn.
pub fn rays(count: Int, colors: [Color]) -> List<Piece> {
  List.filled_by(count, i => {
    (turn, half) = (F64(i) / F64(count), 0.5 / F64(count))
    ends = [turn - half, turn + half].map(side => arch.heart.toward(side, arch.height))
    piece(colors[i % colors.size], polygon([arch.heart, ends[0], ends[1]]))
  })
}

pub fn disc(color: Color, center: Point, radius: F64) -> Piece {
  half = "a{radius} {radius} 0 0 1 0"
  piece(
    color,
    "M{center.toward(0.0, radius).in_path()}{half} {2.0 * radius}{half} {-2.0 * radius}Z",
  )
}

// Discs inside each other, each `band` smaller than the last.
pub fn rings(colors: [Color], center: Point, radius: F64, band: F64) -> List<Piece> {
  List.filled_by(colors.size, i => disc(colors[i], center, radius - band * F64(i)))
}

pub fn star(color: Color, center: Point, points: Int, outer: F64, inner: F64) -> Piece {
  corners = List.filled_by(2 * points, i => {
    center.toward(F64(i) / F64(2 * points), if i % 2 == 0 { outer } else { inner })
  })

  piece(color, polygon(corners))
}

pub fn leaf(color: Color, stem: Point, turn: F64, length: F64) -> Piece {
  (left, right) = (stem.toward(turn - 0.1, length * 0.6), stem.toward(turn + 0.1, length * 0.6))
  tip = stem.toward(turn, length)
  piece(
    color,
    "M{stem.in_path()}Q{left.in_path()} {tip.in_path()}Q{right.in_path()} {stem.in_path()}Z",
  )
}

// Everything below a wavy line, which makes a hill or, with more crests, water.
pub fn ground(color: Color, top: F64, swell: F64, crests: F64, shift: F64) -> Piece {
  skyline = List.filled_by(51, i => {
    across = F64(i) / 50.0
    point(across * arch.width, top + swell * ((across * crests + shift) * geometry.full_turn).sin())
  })

  piece(color, polygon(skyline + [point(arch.width, arch.height), point(0.0, arch.height)]))
}

pub fn water(top: F64, colors: [Color]) -> List<Piece> {
  depth = (arch.height - top) / F64(colors.size)
  List.filled_by(colors.size, i => ground(colors[i], top + depth * F64(i), 8.0, 3.5, 0.4 * F64(i)))
}

pub fn flower(color: Color, center: Point, size: F64) -> List<Piece> {
  petals = List.filled_by(6, i => leaf(color, center, F64(i) / 6.0, size))
  petals + [disc(:yellow, center, size / 4.0)]
}
