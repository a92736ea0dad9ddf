// How confirmed verses become panes and stars. Neither is ever saved. They're worked out from the
// confirmations each time, so they can't drift when one is taken back or the share changes.
import ../share/term_plan { Share }

// Where one child stands in a term. It doesn't say who they are.
pub data Standing { confirmed: Size, has_left: Bool = false }

// `to_fill` is how many unlit panes are being kept for the child.
pub data Tally { panes: Size, stars: Size, to_fill: Size }

pub fn tally(child: Standing, share: Share) -> Tally {
  claim result.panes <= share
  claim result.panes + result.stars == child.confirmed
  claim if result.stars > 0 { result.panes == share }
  claim if child.has_left { result.to_fill == 0 } else { result.panes + result.to_fill == share }

  panes = min(child.confirmed, share)
  to_fill = if child.has_left { 0 } else { share - panes }
  Tally { panes, stars: child.confirmed - panes, to_fill }
}

// All that the shared window knows about the children.
pub data Glass { lit: Int, unlit: Int }

pub fn glass(class: [Standing], share: Share) -> Glass {
  claim result.lit == class.sum(child => min(child.confirmed, share))
  claim result.unlit
    == class.sum(child => if child.has_left { 0 } else { share - min(child.confirmed, share) })
  claim result.lit + result.unlit
    == class.sum(child => if child.has_left { min(child.confirmed, share) } else { share })

  // However far ahead the others get, each child's panes are still waiting for them.
  claim every child in class { child.has_left or result.unlit >= share - child.confirmed }

  // The window is complete when everyone has filled their share, and not before.
  claim (result.unlit == 0) == class.all(child => child.has_left or child.confirmed >= share)

  var lit = 0, unlit = 0
  for child in class {
    own = tally(child, share)
    lit += own.panes
    unlit += own.to_fill
  }

  Glass { lit, unlit }
}

// A star is private, so earning one makes no difference to the window.
pub proof fn stars_do_not_show(others: List<Standing>, child: Standing, more: Size, share: Share) {
  require others.size < Size.max_items()
  claim if share <= child.confirmed <= more {
    glass(others + [child], share) == glass(others + [Standing { ..child, confirmed: more }], share)
  }
}

expect glass([], 3) == Glass { lit: 0, unlit: 0 }

expect glass([Standing { confirmed: 9 }, Standing { confirmed: 1 }], 3)
  == Glass { lit: 4, unlit: 2 }

expect glass([Standing { confirmed: 1, has_left: true }], 3) == Glass { lit: 1, unlit: 0 }
