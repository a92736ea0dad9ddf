import ./geometry { point }

// The sides enclose 400 by 300, and the two arcs 81,808 more.
const window_area = 201_808.0

fn area_of(pane: Pane) -> F64 {
  var twice = 0.0
  for i, a in pane.corners {
    b = pane.corners[(i + 1) % pane.corners.size]
    twice += a.x * b.y - b.x * a.y
  }

  twice.abs() / 2.0
}

// A point is inside if a line from it to the right crosses the outline an odd number of times.
fn covers(pane: Pane, inside: Point) -> Bool {
  var crossings = 0
  for i, a in pane.corners {
    b = pane.corners[(i + 1) % pane.corners.size]
    if (a.y > inside.y) == (b.y > inside.y) { continue }
    if inside.x < a.x + (b.x - a.x) * (inside.y - a.y) / (b.y - a.y) { crossings += 1 }
  }

  crossings % 2 == 1
}

// Areas are measured a degree at a time, so in a huge window the two corner panes are 1% off.
fn has_equal_panes(count: Int) -> Bool {
  panes = cut(count)
  panes.size == count
    and panes.all(pane => (area_of(pane) * F64(count) / window_area - 1.0).abs() < 0.02)
}

expect cut(0).is_empty()

test "a window has exactly as many panes as it's asked for, all the same size" {
  expect has_equal_panes(each(1..=80))
}

test "so does that of a very large class" { expect has_equal_panes(each(300, 1_560)) }

test "the panes leave no gaps, and don't overlap" {
  panes = cut(each(1, 2, 4, 5, 23, 60))
  for across in 0..20 {
    for down in 0..29 {
      sample = point(10.37 + 20.0 * F64(across), 10.61 + 20.0 * F64(down))
      if not arch.contains(point(sample.x, sample.y - 2.0)) { continue }
      expect panes.count(pane => covers(pane, sample)) == 1
    }
  }
}

test "the window fills from the sill upward" {
  panes = cut(each(3, 12, 60))
  for i in 1..panes.size { expect panes[i].middle.y < panes[i - 1].middle.y + 1.0 }
}

// A release that changed this order would repaint every window in the gallery.
test "of two panes that are level, the left one fills first" {
  panes = cut(each(4, 12, 60))
  level = List
    .filled_by(panes.size - 1, i => (panes[i].middle, panes[i + 1].middle))
    .filter(((a, b)) => (a.y - b.y).abs() < 0.01)
  expect not level.is_empty() and level.all(((a, b)) => a.x < b.x)
}
