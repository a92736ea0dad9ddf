// What the saved rows say, in the brief's terms. The claims on the queries and mutations are
// written with these. They read the tables directly, and mustn't call the code that they judge.
import server/backend { User }
import server/private_rows
import ./roles { Role }
import ./shares { Tally }
import ./state { Attempt, Confirmation, Report, State, VerseKey }

// These look inside a child's private rows, which only a proof may do without asking access.stet.
pub spec fn confirmation(db: State, key: VerseKey) -> Confirmation? {
  (try db.confirmations.row(key)).read(private_rows.read_as(key.1))
}

pub spec fn report(db: State, key: VerseKey) -> Report? {
  (try db.reports.row(key)).read(private_rows.read_as(key.1))
}

pub spec fn attempt(db: State, key: VerseKey) -> Attempt? {
  (try db.attempts.row(key)).read(private_rows.read_as(key.1))
}

// How many different verses a teacher has confirmed for the child in the term.
pub spec fn verses_said(db: State, term: Int, child_id: Str) -> Int {
  db.confirmations.count_in(:under((term, child_id)))
}

pub spec fn is_in_class(db: State, term: Int, child_id: Str) -> Bool {
  db.places.row((term, child_id)) is some(place) and not place.has_left
}

pub spec fn took_part(db: State, term: Int, child_id: Str) -> Bool {
  db.terms.row(term) is not none and db.places.row((term, child_id)) is not none
}

// Everyone who has a place in the term, including those who have left.
pub spec fn children_in(db: State, term: Int) -> [Text] {
  db.places.entries().filter(row => row.0.0 == term).map(row => row.0.1)
}

pub spec fn share(db: State, term: Int) -> Int { db.terms.row(term)?.share else 0 }

pub spec fn panes(db: State, term: Int, child_id: Str) -> Int {
  min(verses_said(db, term, child_id), share(db, term))
}

pub spec fn panes_kept(db: State, term: Int, child_id: Str) -> Int {
  if is_in_class(db, term, child_id) { share(db, term) - panes(db, term, child_id) } else { 0 }
}

pub spec fn is_tally_of(db: State, term: Int, child_id: Str, tally: Tally) -> Bool {
  tally.panes == panes(db, term, child_id)
    and tally.stars == verses_said(db, term, child_id) - tally.panes
    and tally.to_fill == panes_kept(db, term, child_id)
}

pub spec fn lit(db: State, term: Int) -> Int {
  children_in(db, term).sum(child_id => panes(db, term, child_id))
}

pub spec fn unlit(db: State, term: Int) -> Int {
  children_in(db, term).sum(child_id => panes_kept(db, term, child_id))
}

pub spec fn is_teacher(user: User) -> Bool { user.role >= Role.teacher.rank() }

pub spec fn is_parent_of(db: State, user: User, child_id: Str) -> Bool {
  db.parents.row((user.id, child_id)) is not none
}

pub spec fn belongs_to_class(db: State, user: User) -> Bool {
  is_teacher(user) or any child_id: Text { is_parent_of(db, user, child_id) }
}

pub spec fn lists_what_was_said(db: State) -> Bool {
  every key: VerseKey {
    if db.confirmations.row(key) is not none { db.verses.row((key.0, key.2)) is not none }
  }
}
