// How confirmed verses become panes and stars. Neither is ever saved. They're worked out from the
// confirmations each time, so they can't drift when one is taken back or a share changes.
import ../share/term_plan { Share }

// Where one child stands in a term. It doesn't say who they are.
pub data Standing { confirmed: Size, has_left: Bool = false, own_share: Share? = none }

// How many panes the child may fill.
pub fn Standing.share(self, term_share: Share) -> Share {
  claim 1 <= result <= term_share
  claim if @own_share is some(own) and own <= term_share {
    result == own
  } else {
    result == term_share
  }

  min(@own_share else term_share, term_share)
}

// `to_fill` is how many unlit panes are being kept for the child.
pub data Tally { panes: Size, stars: Size, to_fill: Size }

pub fn tally(child: Standing, term_share: Share) -> Tally {
  claim result.panes <= child.share(term_share)
  claim result.panes + result.stars == child.confirmed
  claim if result.stars > 0 { result.panes == child.share(term_share) }
  claim if child.has_left {
    result.to_fill == 0
  } else {
    result.panes + result.to_fill == child.share(term_share)
  }

  share = child.share(term_share)
  panes = min(child.confirmed, share)
  to_fill = if child.has_left { 0 } else { share - panes }
  Tally { panes, stars: child.confirmed - panes, to_fill }
}

// All that the shared window knows about the children.
pub data Glass { lit: Int, unlit: Int }

pub fn glass(class: [Standing], term_share: Share) -> Glass {
  claim result.lit == class.sum(child => min(child.confirmed, child.share(term_share)))
  claim result.unlit == class.sum(child => {
    share = child.share(term_share)
    if child.has_left { 0 } else { share - min(child.confirmed, share) }
  })

  claim result.lit + result.unlit == class.sum(child => {
    share = child.share(term_share)
    if child.has_left { min(child.confirmed, share) } else { share }
  })

  // However far ahead the others get, each child's panes are still waiting for them.
  claim every child in class {
    child.has_left or result.unlit >= child.share(term_share) - child.confirmed
  }

  // The window is complete when everyone has filled their share, and not before.
  claim (result.unlit == 0)
    == class.all(child => child.has_left or child.confirmed >= child.share(term_share))

  var lit = 0, unlit = 0
  for child in class {
    own = tally(child, term_share)
    lit += own.panes
    unlit += own.to_fill
  }

  Glass { lit, unlit }
}

expect glass([], 3) == Glass { lit: 0, unlit: 0 }

expect glass([Standing { confirmed: 9 }, Standing { confirmed: 1 }], 3)
  == Glass { lit: 4, unlit: 2 }

expect glass([Standing { confirmed: 1, has_left: true }], 3) == Glass { lit: 1, unlit: 0 }

expect glass([Standing { confirmed: 9, own_share: 2 }, Standing { confirmed: 1, own_share: 5 }], 3)
  == Glass { lit: 3, unlit: 2 }
