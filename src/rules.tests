// These tests break each rule on purpose. The mutations never do, so nothing else would notice if a
// rule were weakened or removed.
import time
import server/members
import server/saved_state
import ./roles { Role }
import ./state { database, Attempt, Child, Confirmation, Link, Place, Report, Verse }

const spring = Term { name: "Spring", share: 2, picture: :dove }

const psalm = Verse {
  reference: "Psalm 23:1",
  words: "The Lord",
  sunday: time.date(Moment.epoch()),
}

const finished = Term { ..spring, is_finished: true }

const said: state.VerseKey = (2, "eve", "said")
const unsaid: state.VerseKey = (2, "eve", "unsaid")
const tried: state.VerseKey = (2, "ruth", "said")
const reported: state.VerseKey = (2, "ruth", "unsaid")

fn child(owner: Str) -> Private<Child> { Private(owner, Child { name: "A child" }) }

fn report(owner: Str) -> Private<Report> { Private(owner, Report { at: Moment.epoch() }) }

fn attempt(owner: Str) -> Private<Attempt> {
  Private(owner, Attempt { at: Moment.epoch(), tip: "" })
}

fn confirmation(owner: Str, after: Duration = 0s) -> Private<Confirmation> {
  Private(owner, Confirmation { at: Moment.epoch() + after })
}

// Term 1 is finished, and term 2 is open. Each lists two verses, of which Eve has said one.
// Ruth joined in term 2, where she has tried one verse, and has a report of the other. Zoe joined
// with her, and has said one. An earlier release listed that one twice.
fn sample_state() -> State {
  var sample = State {}
  sample.terms.insert(1, finished)
  sample.terms.insert(2, spring)
  sample.children.insert("eve", Private("eve", Child { name: "Eve" }))
  sample.parents.insert(("ann", "eve"), Link {})
  for term in 1..=2 {
    sample.places.insert((term, "eve"), Place {})
    sample.verses.insert((term, "said"), Verse { ..psalm, reference: "John 1:1" })
    sample.verses.insert((term, "unsaid"), Verse { ..psalm, reference: "John 1:2" })
    sample.reports.insert((term, "eve", "said"), report("eve"))
    sample.confirmations.insert((term, "eve", "said"), confirmation("eve"))
  }

  sample.children.insert("ruth", Private("ruth", Child { name: "Ruth" }))
  sample.parents.insert(("ann", "ruth"), Link {})
  sample.places.insert((2, "ruth"), Place {})
  sample.attempts.insert(tried, attempt("ruth"))
  sample.reports.insert(reported, report("ruth"))

  sample.children.insert("zoe", Private("zoe", Child { name: "Zoe" }))
  sample.places.insert((2, "zoe"), Place {})
  sample.confirmations.insert((2, "zoe", "said"), confirmation("zoe"))
  sample.verses.insert((2, "twin"), Verse { ..psalm, reference: "John\u{200b} 1:1" })
  sample
}

fn delete_ruth(edit db: State) {
  db.children.remove("ruth")
  db.parents.remove(("ann", "ruth"))
  db.places.remove((2, "ruth"))
  db.attempts.remove(tried)
  db.reports.remove(reported)
}

fn remove_unsaid(edit db: State) {
  db.verses.remove((2, "unsaid"))
  db.reports.remove(reported)
}

fn ask_for_more_practice(edit db: State) {
  db.attempts.put(reported, attempt("ruth"))
  db.reports.remove(reported)
}

// Returns the name of the rule that this edit breaks, or "" if it's allowed.
fn broken_by(user_id: Str, make_edit: fn(edit State)) -> Text {
  broken_from(sample_state(), user_id, make_edit)
}

fn broken_from(before: State, user_id: Str, make_edit: fn(edit State)) -> Text {
  role: Role = if user_id == "teacher" { :teacher } else { :parent }
  var after = copy before, tx = saved_state.fake_tx(user_id, Moment.epoch(), role.rank())
  make_edit(edit after)
  saved_state.run_rules(before, after, edit tx)
  if tx.broken_rule is some(rule) { "{rule.text()}" } else { "" }
}

test "only a teacher can set someone else's name" {
  expect broken_by(each("ann", "teacher"), db => db.names.put("ann", "Ann")) == ""
  expect broken_by("bo", db => db.names.put("ann", "Ann"))
    == "only a teacher can set someone else's name"
}

test "only a teacher runs the class" {
  rule = "only a teacher runs the class"
  expect broken_by("teacher", db => db.terms.put(2, finished)) == ""
  expect broken_by("ann", db => db.terms.put(2, finished)) == rule
  expect broken_by("ann", db => db.verses.put((2, "new"), psalm)) == rule
  expect broken_by("bo", db => db.parents.put(("bo", "eve"), Link {})) == rule
  expect broken_by("ann", db => db.children.put("eve", child("eve"))) == rule
  expect broken_by("ann", db => db.places.put((2, "eve"), Place { has_left: true })) == rule
  expect broken_by("ann", db => db.places.put((2, "eve"), Place { own_share: 1 })) == rule
}

test "a disabled account gains no link to a child" {
  (is_disabled, was_linked) = (each(false, true), each(false, true))
  var tx = saved_state.fake_tx("teacher", Moment.epoch(), Role.teacher.rank())
  bo = members.add_account(edit tx, "bo-smith", members.no_password(), database).to_member().id
  if is_disabled {
    members.disable(edit tx, bo, members.allowed_by_app(), database)
  }

  var before = sample_state()
  if was_linked { before.parents.put((bo, "eve"), Link {}) }
  var after = copy before
  after.parents.put((bo, "eve"), Link {})
  saved_state.run_rules(before, after, edit tx)
  expect tx.broken_rule.map(rule => Text("{rule.text()}"))
    == if is_disabled and not was_linked {
      some("a disabled account gains no link to a child")
    } else {
      none
    }
}

test "a verse is listed once in a term" {
  rule = "a verse is listed once in a term"
  again = Verse { ..psalm, reference: "john 1.1" }
  expect broken_by("teacher", db => db.verses.put((2, "said"), again)) == ""
  expect broken_by("teacher", db => db.verses.put((2, "new"), psalm)) == ""
  expect broken_by("teacher", db => db.verses.put((2, "new"), again)) == rule
  expect broken_by("teacher", db => db.verses.put((2, "unsaid"), again)) == rule
}

test "only the latest term is open, and none is removed" {
  rule = "only the latest term is open, and none is removed"
  expect broken_by("teacher", db => db.terms.put(each(1, 3), spring)) == rule
  expect broken_by("teacher", db => db.terms.remove(2)) == rule
}

test "a finished term doesn't change" {
  rule = "a finished term doesn't change"
  expect broken_by("teacher", db => db.terms.put(1, Term { ..finished, share: 3 })) == rule
  expect broken_by("teacher", db => db.verses.put((1, "new"), psalm)) == rule
  expect broken_by("teacher", db => db.attempts.put((1, "eve", "unsaid"), attempt("eve"))) == rule
  expect broken_by("ann", db => db.reports.remove((1, "eve", "said"))) == rule
  expect broken_by("teacher", db => db.confirmations.remove((1, "eve", "said"))) == rule
  expect broken_by("teacher", db => db.places.put((1, "eve"), Place { has_left: true })) == rule
}

test "a private row belongs to the child that it's saved under" {
  rule = "a private row belongs to the child that it's saved under"
  expect broken_by("teacher", db => db.children.put("eve", child("eve"))) == ""
  expect broken_by("teacher", db => db.children.put("eve", child("noah"))) == rule
  expect broken_by("teacher", db => db.attempts.put(unsaid, attempt("noah"))) == rule
  expect broken_by("ann", db => db.reports.put(unsaid, report("noah"))) == rule
  expect broken_by("teacher", db => db.confirmations.put(unsaid, confirmation("noah"))) == rule
}

test "only a teacher records what a child has said" {
  rule = "only a teacher records what a child has said"
  expect broken_by("teacher", db => db.confirmations.put(unsaid, confirmation("eve"))) == ""
  expect broken_by("ann", db => db.confirmations.put(unsaid, confirmation("eve"))) == rule
  expect broken_by("ann", db => db.confirmations.remove(said)) == rule
  expect broken_by("ann", db => db.attempts.put(unsaid, attempt("eve"))) == rule
}

test "a verse is confirmed once, for a child who is in the class" {
  rule = "a verse is confirmed once, for a child who is in the class"
  expect broken_by("teacher", db => db.confirmations.put(said, confirmation("eve", after: 1h)))
    == rule
  expect broken_by("teacher", db => db.confirmations.put((2, "noah", "said"), confirmation("noah")))
    == rule
}

test "a confirmed verse keeps its reference" {
  rule = "a confirmed verse keeps its reference"
  respelled = Verse { ..psalm, reference: "JOHN 1.1" }
  expect broken_by("teacher", db => db.verses.put((2, "said"), respelled)) == ""
  expect broken_by("teacher", db => db.verses.put((2, "unsaid"), psalm)) == ""
  expect broken_by("teacher", db => db.verses.put((2, "said"), psalm)) == rule
}

test "a reference that a child has said isn't confirmed for them again" {
  expect broken_by("teacher", db => db.confirmations.put((2, "ruth", "twin"), confirmation("ruth")))
    == ""
  expect broken_by("teacher", db => db.confirmations.put((2, "eve", "twin"), confirmation("eve")))
    == "a reference that a child has said isn't confirmed for them again"
}

test "a confirmed verse is on its term's list" {
  rule = "a confirmed verse is on its term's list"
  expect broken_by("teacher", remove_unsaid) == ""
  expect broken_by("teacher", db => db.verses.remove((2, "said"))) == rule
  expect broken_by("teacher", db => db.confirmations.put((2, "eve", "other"), confirmation("eve")))
    == rule
}

test "only a child's own parent reports practice" {
  rule = "only a child's own parent reports practice"
  expect broken_by("ann", db => db.reports.put(unsaid, report("eve"))) == ""
  expect broken_by(each("bo", "teacher"), db => db.reports.put(unsaid, report("eve"))) == rule
  expect broken_by("teacher", ask_for_more_practice) == ""
  expect broken_by("bo", db => db.reports.remove(said)) == rule
}

test "a child who has said a verse keeps their place in the window" {
  expect broken_by("teacher", db => db.places.put((2, "eve"), Place { has_left: true })) == ""
  delete_zoe = broken_by("teacher", db => {
    db.children.remove("zoe")
    db.places.remove((2, "zoe"))
  })

  expect delete_zoe == "a child who has said a verse keeps their place in the window"
}

test "a report is cleared only by its family, by a try, or with its verse or its child" {
  rule = "a report is cleared only by its family, by a try, or with its verse or its child"
  expect broken_by("ann", db => db.reports.remove(reported)) == ""
  expect broken_by("teacher", db => db.reports.remove(reported)) == rule
  for_another_verse = broken_by("teacher", db => {
    remove_unsaid(edit db)
    db.reports.remove(said)
  })

  for_another_child = broken_by("teacher", db => {
    delete_ruth(edit db)
    db.reports.remove(said)
  })

  expect for_another_verse == rule and for_another_child == rule
}

test "a child's tries and their place are erased only with the child" {
  rule = "a child's tries and their place are erased only with the child"
  expect broken_by("teacher", delete_ruth) == ""
  expect broken_by("teacher", db => db.attempts.remove(tried)) == rule
  expect broken_by("teacher", db => db.places.remove((2, each("eve", "ruth")))) == rule
}

test "the terms count from 1, and all but the latest are finished" {
  rule = "the terms count from 1, and all but the latest are finished"
  start_next = broken_by("teacher", db => {
    db.terms.put(2, finished)
    db.terms.put(3, spring)
  })

  expect start_next == ""
  expect broken_by("teacher", db => db.terms.put(each(0, 4), finished)) == rule
}

test "each place and each parent's link is for a child who is listed" {
  rule = "each place and each parent's link is for a child who is listed"
  expect broken_by("teacher", db => db.places.put((2, "nobody"), Place {})) == rule
  expect broken_by("teacher", db => db.parents.put(("ann", "nobody"), Link {})) == rule
  keeps_a_row = broken_by("teacher", db => {
    delete_ruth(edit db)
    if each(true, false) {
      db.places.put((2, "ruth"), Place {})
    } else {
      db.parents.put(("ann", "ruth"), Link {})
    }
  })

  expect keeps_a_row == rule
}

// Eve has said both of the open term's verses, and its share is two.
fn broken_by_place(was: Place, now: Place) -> Text {
  var before = sample_state()
  before.confirmations.insert(unsaid, confirmation("eve"))
  before.places.put((2, "eve"), was)
  broken_from(before, "teacher", db => db.places.put((2, "eve"), now))
}

test "a child's own share never puts out a pane that they've filled" {
  expect broken_by_place(Place { own_share: each(none, some(1), some(3)) }, Place { own_share: 2 })
    == ""
  expect broken_by_place(Place { own_share: 1 }, Place {}) == ""
  expect broken_by_place(Place { own_share: each(none, some(2), some(3)) }, Place { own_share: 1 })
    == "a child's own share never puts out a pane that they've filled"
}

test "a child's own share is set while they're in the class, within the term's" {
  rule = "a child's own share is set while they're in the class, within the term's"
  left = Place { has_left: true, own_share: 3 }
  expect broken_by_place(Place { own_share: 3 }, left) == ""
  expect broken_by_place(left, Place { own_share: 3 }) == ""
  expect broken_by_place(Place {}, Place { own_share: 3 }) == rule
  expect broken_by_place(left, Place { has_left: each(true, false) }) == rule
  expect broken_by_place(Place { own_share: 3 }, Place { has_left: true }) == rule
}
