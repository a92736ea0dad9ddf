// What a teacher chooses for a term.

// How many panes a child may fill. The most is one for each Sunday of a year.
pub type Share = Int where 1 <= it <= 52, "Choose from 1 to 52 panes."

pub table Picture | title: Str {
  dove            | "The dove and the rainbow"
  sunrise         | "The cross at sunrise"
  tree            | "The tree by the water"
  star            | "The star over Bethlehem"
}
