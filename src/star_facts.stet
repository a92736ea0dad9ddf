// What it means to earn a star, and why that leaves the same confirmations filling panes.
// privacy.stet uses this.
import ./facts
import ./state { Confirmation, State, VerseKey }

// The child's share is full, and this comes after all else that they've said.
pub spec fn is_new_star(db: State, key: VerseKey, star: Confirmation) -> Bool {
  db.confirmations.row(key) is none
    and facts.verses_said(db, key.0, key.1) >= facts.share(db, key.0, key.1)
    and every id: Text {
      if db.confirmations.row((key.0, key.1, id)) is not none {
        facts.confirmation(db, (key.0, key.1, id)) is some(earlier) and earlier.serial < star.serial
      }
    }
}

spec fn adds_star(was: State, db: State, key: VerseKey, star: Confirmation) -> Bool {
  is_new_star(was, key, star)
    and facts.confirmation(db, key) == star
    and db.confirmations.differs_only_at(was.confirmations, key)
    and identical(db, State { ..was, confirmations: db.confirmations })
}

// `said` is all that the child had said before.
pub proof fn fills_no_pane(
  was: State,
  db: State,
  key: VerseKey,
  star: Confirmation,
  said: [VerseKey],
) {
  require adds_star(was, db, key, star)
  require said.size == facts.verses_said(was, key.0, key.1) and said.all_distinct(it => it)
  require every it in said {
    it.0 == key.0 and it.1 == key.1 and was.confirmations.row(it) is not none
  }

  claim not facts.fills_pane(db, key)

  prove every it in said { facts.comes_before(db, it, key) }
  prove every it in said { facts.said_earlier(db, key).has(it) }

  pigeonhole(said, it => it, facts.said_earlier(db, key))
}

pub proof fn keeps_panes(
  was: State,
  db: State,
  key: VerseKey,
  star: Confirmation,
  term: Int,
  from: Moment,
  until: Moment,
) {
  require adds_star(was, db, key, star) and not facts.fills_pane(db, key)
  claim facts.panes_between(db, term, from, until) == facts.panes_between(was, term, from, until)

  prove every other: VerseKey {
    other == key or facts.fills_pane(db, other) == facts.fills_pane(was, other)
  } by {
    keeps_order(was, db, key, star, other)
  }

  now = facts.panes_between(db, term, from, until)
  before = facts.panes_between(was, term, from, until)
  lists_panes(db, term, from, until)
  lists_panes(was, term, from, until)
  prove every other in now { before.has(other) }
  prove every other in before { now.has(other) }
  same_members_sorted(now, before, (a, b) => a < b)
}

proof fn lists_panes(db: State, term: Int, from: Moment, until: Moment) {
  claim facts.panes_between(db, term, from, until).strictly_sorted((a, b) => a < b)
  claim every key: VerseKey {
    facts.panes_between(db, term, from, until).has(key)
      == (key.0 == term
        and facts.fills_pane(db, key)
        and facts.confirmation(db, key) is some(said)
        and from <= said.at < until)
  }

  keys = db.confirmations.entries().map(row => row.0).filter(key => key.0 == term)
  prove keys.strictly_sorted((a, b) => a < b)
  prove facts.said_between(db, term, from, until).strictly_sorted((a, b) => a < b)
}

proof fn keeps_order(was: State, db: State, key: VerseKey, star: Confirmation, other: VerseKey) {
  require adds_star(was, db, key, star)
  claim other == key or facts.fills_pane(db, other) == facts.fills_pane(was, other)

  if other == key { return }
  (now, before) = (facts.said_earlier(db, other), facts.said_earlier(was, other))
  prove now.strictly_sorted((a, b) => a < b)
  prove before.strictly_sorted((a, b) => a < b)
  prove every it in now { before.has(it) }
  prove every it in before { now.has(it) }
  same_members_sorted(now, before, (a, b) => a < b)
}
