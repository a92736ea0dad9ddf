// The verse that was just said, which a teacher shows to the class beside the large window.
import server/backend { Staff }
import ./access
import ./state { Confirmation, Reference, State, Words }

// The verse that was confirmed last, and how many were confirmed in all. It doesn't say for whom.
pub data Said { reference: Reference, words: Words, count: Size }

// Looks at an open term's confirmations from `from` up to `until`, and gives none if there are
// none. The page passes the start of today and of tomorrow, since only it knows the reader's
// calendar.
export query between(staff: Staff, db: State, term: Int, from: Moment, until: Moment) -> Said? {
  if not db.is_open(term) { return none }
  said = confirmations(staff, db, term).filter(((_, it)) => from <= it.at < until)

  // Those that have no serial come first, by their times, as they do in a child's record.
  (verse_id, _) = try said.max_by(((_, it)) => (it.serial, it.at))
  verse = db.verses.get((term, verse_id)) else panic("a confirmed verse stays on the list")
  Said { reference: verse.reference, words: verse.words, count: said.size }
}

// Each of the term's confirmations, with its verse's id.
fn confirmations(staff: Staff, db: State, term: Int) -> List<(Text, Confirmation)> {
  rows = db.confirmations.all().under(term).to_list()
  rows.map(((key, row)) => (key.2, access.opened(access.teachers_reader(staff, key.1), row)))
}
