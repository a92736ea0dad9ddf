// The window's shape, which is a pointed arch on straight sides.
import ./geometry { Point, point }

pub const width = 400.0
pub const height = 580.0

// The lead radiates from here, and each picture is composed around it.
pub const heart = Point { x: 200.0, y: 250.0 }

// The sides begin to curve at `shoulder`, along circles of this radius, and meet at the very top.
const radius = 296.0
const shoulder = 280.0

pub const outline: Text = "M0 {height}V{shoulder}A{radius} {radius} 0 0 1 {heart.x} 0"
  + "A{radius} {radius} 0 0 1 {width} {shoulder}V{height}Z"

pub fn contains(spot: Point) -> Bool {
  if spot.y >= shoulder { return 0.0 <= spot.x <= width and spot.y <= height }
  spot.distance_to(point(radius, shoulder)) <= radius
    and spot.distance_to(point(width - radius, shoulder)) <= radius
}

// How far it is from the heart to the edge, in this direction.
pub fn reach(turn: F64) -> F64 {
  geometry.bisect(0.0, height, distance => contains(heart.toward(turn, distance)))
}
