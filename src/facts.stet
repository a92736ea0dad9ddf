// What the saved rows say, in the brief's terms. The claims on the queries and mutations are
// written with these. They read the tables directly, and mustn't call the code that they judge.
import server/backend { User }
import server/private_rows
import ../share/term_plan { Share }
import ./reference
import ./roles { Role }
import ./shares { Tally }
import ./state { Attempt, Confirmation, Report, State, VerseKey }

// These look inside a child's private rows, which only a proof may do without asking access.stet.
pub spec fn confirmation(db: State, key: VerseKey) -> Confirmation? {
  (try db.confirmations.row(key)).read(private_rows.read_as(key.1))
}

pub spec fn report(db: State, key: VerseKey) -> Report? {
  (try db.reports.row(key)).read(private_rows.read_as(key.1))
}

pub spec fn attempt(db: State, key: VerseKey) -> Attempt? {
  (try db.attempts.row(key)).read(private_rows.read_as(key.1))
}

// How many different verses a teacher has confirmed for the child in the term.
pub spec fn verses_said(db: State, term: Int, child_id: Str) -> Int {
  db.confirmations.count_in(:under((term, child_id)))
}

// The term's confirmations that stand, and that were made from `from` up to `until`.
pub spec fn said_between(db: State, term: Int, from: Moment, until: Moment) -> [VerseKey] {
  keys = db.confirmations.entries().map(row => row.0).filter(key => key.0 == term)
  keys.filter(key => confirmation(db, key) is some(said) and from <= said.at < until)
}

// Those of them that fill a pane.
pub spec fn panes_between(db: State, term: Int, from: Moment, until: Moment) -> [VerseKey] {
  said_between(db, term, from, until).filter(key => fills_pane(db, key))
}

// A child's first verses are their panes, up to their share as it is now.
pub spec fn fills_pane(db: State, key: VerseKey) -> Bool {
  said_earlier(db, key).size < share(db, key.0, key.1)
}

// The same child's confirmations that come before this one in its term.
pub spec fn said_earlier(db: State, key: VerseKey) -> [VerseKey] {
  keys = db.confirmations.entries().map(row => row.0)
  keys.filter(other => other.0 == key.0 and other.1 == key.1 and comes_before(db, other, key))
}

// Confirmations go in the order that they were saved. Those that have no serial come first, by
// their times.
pub spec fn comes_before(db: State, a: VerseKey, b: VerseKey) -> Bool {
  confirmation(db, a) is some(first)
    and confirmation(db, b) is some(second)
    and (first.serial, first.at, a.1, a.2) < (second.serial, second.at, b.1, b.2)
}

// Whether the child has a confirmation of another of the term's verses with this one's reference.
pub spec fn has_said_twin(db: State, key: VerseKey) -> Bool {
  db.verses.row((key.0, key.2)) is some(verse) and any id: Text {
    id != key.2
      and db.confirmations.row((key.0, key.1, id)) is not none
      and db.verses.row((key.0, id)) is some(other)
      and reference.key(other.reference) == reference.key(verse.reference)
  }
}

pub spec fn is_in_class(db: State, term: Int, child_id: Str) -> Bool {
  db.places.row((term, child_id)) is some(place) and not place.has_left
}

pub spec fn took_part(db: State, term: Int, child_id: Str) -> Bool {
  db.terms.row(term) is not none and db.places.row((term, child_id)) is not none
}

// Everyone who has a place in the term, including those who have left.
pub spec fn children_in(db: State, term: Int) -> [Text] {
  db.places.entries().filter(row => row.0.0 == term).map(row => row.0.1)
}

pub spec fn term_share(db: State, term: Int) -> Int { db.terms.row(term)?.share else 0 }

pub spec fn own_share(db: State, term: Int, child_id: Str) -> Share? {
  db.places.row((term, child_id))?.own_share
}

// A child with a share of their own has the smaller of that and the term's.
pub spec fn share(db: State, term: Int, child_id: Str) -> Int {
  own = own_share(db, term, child_id) else return term_share(db, term)
  min(own, term_share(db, term))
}

pub spec fn panes(db: State, term: Int, child_id: Str) -> Int {
  min(verses_said(db, term, child_id), share(db, term, child_id))
}

pub spec fn panes_kept(db: State, term: Int, child_id: Str) -> Int {
  if is_in_class(db, term, child_id) {
    share(db, term, child_id) - panes(db, term, child_id)
  } else {
    0
  }
}

pub spec fn is_tally_of(db: State, term: Int, child_id: Str, tally: Tally) -> Bool {
  tally.panes == panes(db, term, child_id)
    and tally.stars == verses_said(db, term, child_id) - tally.panes
    and tally.to_fill == panes_kept(db, term, child_id)
}

pub spec fn lit(db: State, term: Int) -> Int {
  children_in(db, term).sum(child_id => panes(db, term, child_id))
}

pub spec fn unlit(db: State, term: Int) -> Int {
  children_in(db, term).sum(child_id => panes_kept(db, term, child_id))
}

pub spec fn is_teacher(user: User) -> Bool { user.role >= Role.teacher.rank() }

pub spec fn is_parent_of(db: State, user: User, child_id: Str) -> Bool {
  db.parents.row((user.id, child_id)) is not none
}

pub spec fn belongs_to_class(db: State, user: User) -> Bool {
  is_teacher(user) or any child_id: Text { is_parent_of(db, user, child_id) }
}

pub spec fn lists_what_was_said(db: State) -> Bool {
  every key: VerseKey {
    if db.confirmations.row(key) is not none { db.verses.row((key.0, key.2)) is not none }
  }
}

pub spec fn is_part_of_a_window(db: State, child_id: Str) -> Bool {
  verses_said(db, db.terms.size(), child_id) > 0 or any term: Int {
    db.terms.row(term)?.is_finished == true and db.places.row((term, child_id)) is not none
  }
}

pub spec fn is_forgotten(db: State, child_id: Str) -> Bool {
  has_no_place = every key: (Int, Text) { key.1 != child_id or db.places.row(key) is none }
  has_no_parent = every key: (Text, Text) { key.1 != child_id or db.parents.row(key) is none }
  has_no_place and has_no_parent
}

// This is true of the saved rows at all times, as State.invariants proves.
pub spec fn is_valid(db: State) -> Bool {
  has_one_open_term(db)
    and has_no_strays(db)
    and lists_what_was_said(db)
    and has_place_for_panes(db)
}

pub proof fn new_state_is_valid() { claim is_valid(State {}) }

pub spec fn has_one_open_term(db: State) -> Bool {
  every number: Int {
    if db.terms.row(number) is some(term) {
      1 <= number <= db.terms.size() and (term.is_finished or number == db.terms.size())
    }
  }
}

pub spec fn has_no_strays(db: State) -> Bool {
  places_have_children = every key: (Int, Text) {
    if db.places.row(key) is not none {
      db.terms.row(key.0) is not none and db.children.row(key.1) is not none
    }
  }

  links_have_children = every key: (Text, Text) {
    if db.parents.row(key) is not none { db.children.row(key.1) is not none }
  }

  places_have_children and links_have_children
}

pub spec fn has_place_for_panes(db: State) -> Bool {
  every key: VerseKey {
    if db.confirmations.row(key) is not none { db.places.row((key.0, key.1)) is not none }
  }
}
