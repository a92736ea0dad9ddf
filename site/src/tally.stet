// One child's panes and stars, which only their family and the teachers are shown.
import icons { Icon }
import ../../src/shares { Tally }

// A little arch for each of the child's panes, and then their stars.
pub view TallyMarks(tally: Tally, has_left: Bool) {
  <span class="tally" role="img" aria-label={in_words(tally, has_left)}>
    for i in 0..tally.panes + tally.to_fill {
      <span class="mark jewel-{i % 5}" class.filled={i < tally.panes}></span>
    }
    for _ in 0..tally.stars { <Icon name={icons.star} class="star"/> }
  </span>
}

// No panes are kept for a child who has left, so they have no total to give.
pub fn in_words(tally: Tally, has_left: Bool) -> Text {
  panes: Text = if not has_left {
    "{tally.panes} of {(tally.panes + tally.to_fill).with_noun("pane", "panes")} filled"
  } else if tally.panes == 0 {
    "No panes filled"
  } else {
    "{tally.panes.with_noun("pane", "panes")} filled"
  }

  if tally.stars == 0 { panes } else { "{panes}, and {tally.stars.with_noun("star", "stars")}" }
}
