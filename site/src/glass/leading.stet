// Cuts the window into any number of panes of the same size, and fixes the order that they fill in.
//
// The panes lie in rings around the window's heart. A ring's edge is at a *level*, from 0 at the
// heart to 1 at the frame. Low levels are nearly circles, and higher ones take the arch's shape.
import ./arch
import ./geometry { Point }

// Curves are drawn, and areas measured, in this many steps around the heart.
const steps = 360

const reaches: List<F64> = List.filled_by(steps + 1, step => arch.reach(turn_at(F64(step))))

pub data Pane { corners: List<Point>, middle: Point }

// The panes come in the order that they fill, from the sill upward. That depends on nothing but
// how many there are, so a pane's place says nothing about who filled it.
pub fn cut(count: Int) -> List<Pane> {
  whole = areas(0.0, 1.0).sum()
  var panes = List<Pane>(), inner = 0.0
  for ring, total in running_totals(count) {
    area = whole * F64(total) / F64(count)
    outer = geometry.bisect(inner, 1.0, level => areas(0.0, level).sum() < area)
    panes.append(cut_ring(inner, outer, total - panes.size, is_staggered: ring % 2 == 1))
    inner = outer
  }

  // A pane and its mirror image are level, and the left one goes first.
  panes.sorted_by(pane => (-whole_units(pane.middle.y), whole_units(pane.middle.x)))
}

fn whole_units(length: F64) -> Int { length.round().to_int_clamped(0, 10_000) }

// How many panes there are out to the edge of each ring. These keep the panes roughly square.
fn running_totals(count: Int) -> List<Int> {
  if count < 5 {
    return if count > 0 { [count] } else { [] }
  }

  rings = max(2, whole_units((F64(count) / 3.0).sqrt() + 0.3))
  last = 2 * rings - 1
  List.filled_by(rings, ring => {
    if ring == 0 { 1 } else { count * (2 * ring + 1) * (2 * ring + 1) / (last * last) }
  })
}

// Staggering every other ring by half a pane keeps the joints from lining up, as in brickwork.
fn cut_ring(inner: F64, outer: F64, count: Int, is_staggered: Bool = false) -> List<Pane> {
  if count == 1 {
    return [Pane { corners: edge(outer, 0.0, F64(steps)), middle: arch.heart }]
  }

  slivers = areas(inner, outer)
  pane_area = slivers.sum() / F64(count)
  shift = if is_staggered { 0.5 } else { 0.0 }
  joints = List.filled_by(count + 1, i => step_after(slivers, (F64(i) + shift) * pane_area))
  List.filled_by(count, i => {
    (from, to) = (joints[i], joints[i + 1])
    Pane {
      corners: edge(outer, from, to) + edge(inner, from, to).reversed(),
      middle: spot((inner + outer) / 2.0, (from + to) / 2.0),
    }
  })
}

// The area between two levels, in each step around the heart.
fn areas(inner: F64, outer: F64) -> List<F64> {
  List.filled_by(steps, step => {
    (near, far) = (distance(inner, F64(step) + 0.5), distance(outer, F64(step) + 0.5))
    (far * far - near * near) / 2.0 * geometry.full_turn / F64(steps)
  })
}

// How many steps it takes to cover this area, which may be more than once around.
fn step_after(slivers: [F64], area: F64) -> F64 {
  var step = 0, left = area
  while left > slivers[step % steps] {
    left -= slivers[step % steps]
    step += 1
  }

  F64(step) + left / slivers[step % steps]
}

fn edge(level: F64, from: F64, to: F64) -> List<Point> {
  var corners: List<Point> = [spot(level, from)]
  for step in whole_units(from.floor()) + 1..whole_units(to.ceil()) {
    corners.push(spot(level, F64(step)))
  }

  corners.push(spot(level, to))
  corners
}

fn spot(level: F64, step: F64) -> Point { arch.heart.toward(turn_at(step), distance(level, step)) }

fn turn_at(step: F64) -> F64 { step / F64(steps) }

fn distance(level: F64, step: F64) -> F64 {
  before = whole_units(step.floor()) % steps
  reach = blend(reaches[before], reaches[before + 1], step - step.floor())
  level * blend(arch.width / 2.0, reach, level * level)
}

fn blend(from: F64, to: F64, part: F64) -> F64 { from + (to - from) * part }
