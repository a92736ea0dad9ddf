// What a teacher records after hearing a child say a verse.
import calls { Seen }
import server/backend { Staff, Tx }
import server/private_rows { Private }
import ./access
import ./facts
import ./shares
import ./state { Attempt, Confirmation, State, Tip, VerseKey }
import ./terms
import ./verses { Verse }

pub type Reward = pane | star

// A child can say a verse that nobody has reported, so a family without the app isn't left out.
export mutation confirm(
  staff: Staff,
  edit db: State,
  edit tx: Tx,
  child_id: Text,
  verse: Seen<Verse>,
) -> Reward {
  spec row = key_for(child_id, verse)
  claim succeeds
    == old (db.children.has(child_id)
      and is_still_to_learn(db, child_id, verse)
      and not facts.has_said_twin(db, row))

  // It saves this one confirmation, which fills a pane unless the child's share was already full.
  claim if succeeds {
    facts.confirmation(db, row) is some(saved)
      and saved.at == tx.now
      and db.confirmations.differs_only_at(old db.confirmations, row)
      and identical(db, State { ..old db, confirmations: db.confirmations })
  }

  claim if succeeds {
    (result is :pane)
      == old (facts.verses_said(db, row.0, child_id) < facts.share(db, row.0, child_id))
  }

  access.check_child_exists(db, staff, child_id)
  key = still_to_learn(db, child_id, verse)
  if db.has_said_twin(key) {
    name = verse.value.details.reference
    fail calls.invalid("{name} is listed twice, and has already been confirmed.")
  }

  serial = tx.new_id()
  db.confirmations.insert(key, Private(child_id, Confirmation { at: tx.now, serial }))

  tally = shares.tally(db.standing(key.0, child_id), terms.open(db, key.0).share)
  if tally.stars > 0 { :star } else { :pane }
}

// The family's report is cleared, so that they can make another when the child is ready.
export mutation not_yet(
  staff: Staff,
  edit db: State,
  edit tx: Tx,
  child_id: Text,
  verse: Seen<Verse>,
  tip: Tip,
) {
  spec row = key_for(child_id, verse)
  claim succeeds == old (db.children.has(child_id) and is_still_to_learn(db, child_id, verse))
  claim if succeeds {
    facts.attempt(db, row) == Attempt { at: tx.now, tip }
      and db.attempts.differs_only_at(old db.attempts, row)
      and db.reports.row(row) is none
      and db.reports.differs_only_at(old db.reports, row)
      and identical(db, State { ..old db, attempts: db.attempts, reports: db.reports })
  }

  access.check_child_exists(db, staff, child_id)
  key = still_to_learn(db, child_id, verse)
  db.attempts.put(key, Private(child_id, Attempt { at: tx.now, tip }))
  db.reports.remove(key)
}

// For a verse that was confirmed by mistake.
export mutation take_back(staff: Staff, edit db: State, child_id: Text, verse: Seen<Verse>) {
  spec row = key_for(child_id, verse)
  claim succeeds == old (db.children.has(child_id) and is_changeable(db, child_id, verse))
  claim if succeeds {
    db.confirmations.row(row) is none
      and db.confirmations.differs_only_at(old db.confirmations, row)
      and identical(db, State { ..old db, confirmations: db.confirmations })
  }

  access.check_child_exists(db, staff, child_id)
  db.confirmations.remove(changeable(db, child_id, verse))
}

// Returns the key of a child's rows about a verse, and refuses if they have already said it.
pub fn still_to_learn(db: State, child_id: Str, verse: Seen<Verse>) -> VerseKey {
  key = changeable(db, child_id, verse)
  if db.confirmations.has(key) {
    fail calls.invalid("{verse.value.details.reference} has already been confirmed.")
  }

  key
}

// The verse has to be as it was on the caller's screen, since they chose it by its words.
fn changeable(db: State, child_id: Str, verse: Seen<Verse>) -> VerseKey {
  Verse { term, id, .. } = verse.value
  verse.check_unchanged(verses.current(db, term, id))
  if not db.is_in_class(term, child_id) { fail calls.invalid("That child has left the class.") }
  (term, child_id, id)
}

pub spec fn key_for(child_id: Str, verse: Seen<Verse>) -> VerseKey {
  (verse.value.term, child_id, verse.value.id)
}

spec fn is_changeable(db: State, child_id: Str, verse: Seen<Verse>) -> Bool {
  verses.is_current(db, verse.value) and facts.is_in_class(db, verse.value.term, child_id)
}

pub spec fn is_still_to_learn(db: State, child_id: Str, verse: Seen<Verse>) -> Bool {
  is_changeable(db, child_id, verse) and db.confirmations.row(key_for(child_id, verse)) is none
}
