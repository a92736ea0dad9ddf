// Proves that what a family or the class is shown doesn't depend on another child's record, even by
// a count, an order or a refusal. Nothing calls this code. secrets.tests tries the same on the
// whole server.
import server/backend { Staff, User }
import server/private_rows { Private }
import ../share/term_plan { Share }
import ./facts
import ./just_said
import ./records
import ./roles { Role }
import ./star_facts { is_new_star }
import ./state { Attempt, Child, Confirmation, Place, Report, State, VerseKey }
import ./terms
import ./windows

// A change to one of a child's private rows. With none, the row is removed.
pub type Secret =
  | name(Private<Child>?)
  | report(term: Int, verse_id: Text, row: Private<Report>?)
  | attempt(term: Int, verse_id: Text, row: Private<Attempt>?)

// No child's name, practice or tries make any difference to the windows.
pub fn windows_keep_secrets(
  edit db: State,
  user: User,
  child_id: Text,
  secret: Secret,
) -> ProofOnly<Bool> fails nothing {
  claim result

  before = outcome(() => windows.all(user, db))
  change(edit db, child_id, secret)
  after = outcome(() => windows.all(user, db))
  proof_only(identical(before, after))
}

// Nor does a verse that a child says once their share is full.
pub fn windows_keep_stars(
  edit db: State,
  user: User,
  key: VerseKey,
  star: Private<Confirmation>,
) -> ProofOnly<Bool> fails nothing {
  claim result

  term = db.terms.get(key.0) else return proof_only(true)
  said = db.confirmations.count_under((key.0, key.1))
  is_own_share_full = db.places.get((key.0, key.1))?.own_share is some(own) and said >= own
  if said < term.share and not is_own_share_full { return proof_only(true) }

  spec was = db
  before = windows.all(user, db) catch _ { return proof_only(false) }
  db.confirmations.put(key, star)
  after = windows.all(user, db) catch _ { return proof_only(false) }
  prove every number: Int {
    every id: Text { facts.panes(db, number, id) == facts.panes(was, number, id) }
  }

  prove every number: Int { facts.lit(db, number) == facts.lit(was, number) }
  prove every number: Int { facts.unlit(db, number) == facts.unlit(was, number) }
  prove before.map(it => it.term) == after.map(it => it.term)
  prove every i in 0..before.size { before[i].term == after[i].term and before[i] == after[i] }
  proof_only(before == after)
}

// Nor does a star make any difference to the verse and the count beside the large window.
pub fn classroom_keeps_stars(
  edit db: State,
  staff: Staff,
  key: VerseKey,
  star: Confirmation,
  term: Int,
  from: Moment,
  until: Moment,
) -> ProofOnly<Bool> fails nothing {
  claim if old is_new_star(db, key, star) { result }

  spec was = db
  said = db.confirmations.all().under((key.0, key.1)).keys()
  before = just_said.between(staff, db, term, from, until) catch _ { return proof_only(false) }
  db.confirmations.put(key, Private(key.1, star))
  after = just_said.between(staff, db, term, from, until) catch _ { return proof_only(false) }
  prove said.size == facts.verses_said(was, key.0, key.1) and said.all_distinct(it => it)
  prove if is_new_star(was, key, star) {
    facts.panes_between(db, term, from, until) == facts.panes_between(was, term, from, until)
  } by {
    if is_new_star(was, key, star) {
      star_facts.fills_no_pane(was, db, key, star, said)
      star_facts.keeps_panes(was, db, key, star, term, from, until)
    }
  }

  proof_only(before == after)
}

// One child's name, practice and tries make no difference to another's record.
pub fn records_keep_secrets(
  edit db: State,
  user: User,
  asked_id: Text,
  term: Int?,
  child_id: Text,
  secret: Secret,
) -> ProofOnly<Bool> fails nothing {
  claim result

  if asked_id == child_id { return proof_only(true) }
  before = outcome(() => records.of_child(user, db, asked_id, term))
  change(edit db, child_id, secret)
  after = outcome(() => records.of_child(user, db, asked_id, term))
  prove (before is :replied(_)) == (after is :replied(_))
  prove if before is :replied(was) and after is :replied(now) {
    identical(was.term, now.term) and identical(was.terms, now.terms)
  }

  prove if before is :replied(was) and after is :replied(now) {
    identical(was.entries, now.entries)
  }

  proof_only(identical(before, after))
}

// Nor does their own share.
pub fn records_keep_shares(
  edit db: State,
  user: User,
  asked_id: Text,
  term: Int?,
  key: (Int, Text),
  own_share: Share?,
) -> ProofOnly<Bool> fails nothing {
  claim result

  place = db.places.get(key) else return proof_only(true)
  if asked_id == key.1 { return proof_only(true) }
  before = outcome(() => records.of_child(user, db, asked_id, term))
  attended = terms.attended_by(db, asked_id)
  db.places.put(key, Place { ..place, own_share })
  still_attended = terms.attended_by(db, asked_id)
  prove identical(attended, still_attended)
  after = outcome(() => records.of_child(user, db, asked_id, term))
  prove (before is :replied(_)) == (after is :replied(_))
  prove if before is :replied(was) and after is :replied(now) {
    identical(was.term, now.term) and identical(was.terms, now.terms)
  }

  prove if before is :replied(was) and after is :replied(now) {
    identical(was.entries, now.entries)
  }

  proof_only(identical(before, after))
}

// Someone who asks for another family's child gets the same refusal whatever is saved, so they
// can't even tell whether there is such a child.
pub fn refusal_tells_nothing(
  one: State,
  other: State,
  user: User,
  child_id: Text,
  term: Int?,
) -> ProofOnly<Bool> fails nothing {
  claim result

  is_parent = one.parents.has((user.id, child_id)) or other.parents.has((user.id, child_id))
  if is_parent or user.role >= Role.teacher.rank() { return proof_only(true) }
  from_one = outcome(() => records.of_child(user, one, child_id, term))
  from_other = outcome(() => records.of_child(user, other, child_id, term))
  proof_only(identical(from_one, from_other))
}

fn change(edit db: State, child_id: Text, secret: Secret) {
  match secret {
    :name(some(row)) => db.children.put(child_id, row)
    :name(none) => db.children.remove(child_id)
    :report(term, verse_id, some(row)) => db.reports.put((term, child_id, verse_id), row)
    :report(term, verse_id, none) => db.reports.remove((term, child_id, verse_id))
    :attempt(term, verse_id, some(row)) => db.attempts.put((term, child_id, verse_id), row)
    :attempt(term, verse_id, none) => db.attempts.remove((term, child_id, verse_id))
  }
}

type Outcome<T, E> = replied(T) | refused(E)

fn outcome<T, E>(query: fn() -> T fails E) -> Outcome<T, E> {
  :replied(query() catch refusal { return :refused(refusal) })
}
