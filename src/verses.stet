// The list of memory verses that a teacher sets for a term.
import calls { Edit, Seen }
import time
import server/backend { Staff, Tx }
import ./reference
import ./state { Reference, State, VerseKey, Words }
import ./terms

pub data Details { reference: Reference, words: Words, sunday: time.Date }
pub data Verse { key id: Text, term: Int, details: Details }

fn shown(term: Int, id: Str, saved: state.Verse) -> Verse {
  details = Details { reference: saved.reference, words: saved.words, sunday: saved.sunday }
  Verse { id, term, details }
}

// Verses for the same Sunday stay in the order that they were added.
pub fn of_term(db: State, term: Int) -> List<Verse> {
  claim result.all_distinct(verse => verse.id)
  claim every id: Text {
    result.any(verse => verse.id == id) == (db.verses.row((term, id)) is not none)
  }

  listed = db.verses.all().under(term).to_list().map(((key, saved)) => shown(term, key.1, saved))
  listed.sorted_by(verse => verse.details.sunday)
}

export query list(_: Staff, db: State) -> List<Verse> { of_term(db, db.latest_term()) }

export mutation add(_: Staff, edit db: State, edit tx: Tx, term: Int, details: Details) {
  // It changes no verse that's already listed, and touches nothing else.
  claim every key: (Int, Text) {
    (old db).verses.row(key) is none or db.verses.row(key) == (old db).verses.row(key)
  }

  claim identical(db, State { ..old db, verses: db.verses })

  _ = terms.open(db, term)
  check_not_listed(db, term, details.reference)
  db.verses.insert((term, tx.new_id()), to_save(details))
}

export mutation update(
  _: Staff,
  edit db: State,
  term: Int,
  id: Text,
  change: Edit<Details>,
) -> Details {
  // A verse that's corrected stays confirmed.
  claim if succeeds {
    is_current(db, Verse { id, term, details: result })
      and db.verses.differs_only_at(old db.verses, (term, id))
      and identical(db, State { ..old db, verses: db.verses })
  }

  was = current(db, term, id).details
  details = change.over(was)
  if reference.key(details.reference) != reference.key(was.reference) {
    if db.times_confirmed(term, id) > 0 {
      reason = "A child has already said {was.reference}, so its reference can't change."
      fail calls.invalid(
        "{reason} Add a new verse, or change this one's Sunday.",
        field: "reference",
      )
    }

    check_not_listed(db, term, details.reference)
  }

  db.verses.put((term, id), to_save(details))
  details
}

// Attempts at the verse stay, since they say when each child was last heard.
export mutation remove(_: Staff, edit db: State, seen: Seen<Verse>) {
  spec gone = seen.value
  spec is_said = any child_id: Text {
    (old db).confirmations.row((gone.term, child_id, gone.id)) is not none
  }

  claim succeeds == (is_current(old db, gone) and not is_said)

  // It takes the verse and the reports of that verse, and nothing else.
  claim if succeeds {
    db.verses.row((gone.term, gone.id)) is none
      and db.verses.differs_only_at(old db.verses, (gone.term, gone.id))
      and identical(db, State { ..old db, verses: db.verses, reports: db.reports })
  }

  claim if succeeds {
    every key: VerseKey {
      is_of_verse = key.0 == gone.term and key.2 == gone.id
      identical(db.reports.row(key), if is_of_verse { none } else { (old db).reports.row(key) })
    }
  }

  verse = current(db, seen.value.term, seen.value.id)
  seen.check_unchanged(verse)
  if db.times_confirmed(verse.term, verse.id) > 0 {
    name = verse.details.reference
    fail calls.invalid("A child has already said {name}, so it has to stay on the list.")
  }

  db.verses.remove((verse.term, verse.id))
  state.remove_rows(edit db.reports, verse.term, key => key.2 == verse.id)
}

// Whether an open term lists this verse, just as it's given.
pub spec fn is_current(db: State, verse: Verse) -> Bool {
  Details { reference: name, words, sunday } = verse.details
  db.terms.row(verse.term)?.is_finished == false
    and db.verses.row((verse.term, verse.id)) == state.Verse { reference: name, words, sunday }
}

// Returns a verse of the open term.
pub fn current(db: State, term: Int, id: Str) -> Verse {
  _ = terms.open(db, term)
  saved = db.verses.get((term, id)) else fail calls.not_found("That verse is no longer listed.")
  shown(term, id, saved)
}

fn check_not_listed(db: State, term: Int, name: Str) {
  same = db.verses.all_with_key(it => it.reference, (term, reference.key(name))).values()
  if same.first() is some(other) {
    fail calls.invalid("{other.reference} is already on this term's list.", field: "reference")
  }
}

fn to_save(details: Details) -> state.Verse {
  state.Verse { reference: details.reference, words: details.words, sunday: details.sunday }
}
