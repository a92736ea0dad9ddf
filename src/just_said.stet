// The verse that was just said, which a teacher shows to the class beside the large window.
import server/backend { Staff }
import ./access
import ./facts
import ./state { Confirmation, Reference, State, VerseKey, Words }

// The verse that was confirmed last, and how many were confirmed in all. It doesn't say for whom.
pub data Said { reference: Reference, words: Words, count: Size }

// Looks at an open term's confirmations from `from` up to `until`, and gives none if there are
// none. The page passes the start of today and of tomorrow, since only it knows the reader's
// calendar.
export query between(staff: Staff, db: State, term: Int, from: Moment, until: Moment) -> Said? {
  spec standing = facts.said_between(db, term, from, until)
  claim succeeds
    and (result is none) == (db.terms.row(term)?.is_finished != false or standing.is_empty())

  claim succeeds
    and if result is some(sent) {
      sent.count == standing.size
        and standing.any(key => is_listed_as(db, key, sent) and is_last(db, key, standing))
    }

  // Taking a confirmation back removes its row, so it's then neither shown nor counted.
  claim succeeds
    and if result is some(sent) {
      sent.count <= db.confirmations.count_in(:under(term)) and any key: VerseKey {
        db.confirmations.row(key) is not none and is_listed_as(db, key, sent)
      }
    }

  if not db.is_open(term) { return none }
  said = said_between(staff, db, term, from, until)
  last = try said.max_by(key => order_of(staff, db, key))
  verse = db.verses.get((term, last.2)) else panic("a confirmed verse stays on the list")
  Said { reference: verse.reference, words: verse.words, count: said.size }
}

fn said_between(staff: Staff, db: State, term: Int, from: Moment, until: Moment) -> List<VerseKey> {
  claim result == facts.said_between(db, term, from, until)
  claim result.size <= db.confirmations.count_in(:under(term))

  keys = db.confirmations.all().under(term).keys()

  // The walk and the table's rows have the same keys, and both are in order.
  spec saved = db.confirmations.entries().map(row => row.0).filter(key => key.0 == term)
  prove keys.strictly_sorted((a, b) => a < b)
  prove saved.strictly_sorted((a, b) => a < b)
  prove every key in keys { saved.has(key) }
  prove every key in saved { keys.has(key) }
  proof same_members_sorted(keys, saved, (a, b) => a < b)

  keys.filter(key => from <= confirmation(staff, db, key).at < until)
}

// Those that have no serial come first, by their times, as they do in a child's record.
fn order_of(staff: Staff, db: State, key: VerseKey) -> (Text, Moment) {
  said = confirmation(staff, db, key)
  (said.serial, said.at)
}

fn confirmation(staff: Staff, db: State, key: VerseKey) -> Confirmation {
  claim facts.confirmation(db, key) == result

  row = db.confirmations.get(key) else panic("the verse was confirmed")
  access.opened(access.teachers_reader(staff, key.1), row)
}

spec fn is_listed_as(db: State, key: VerseKey, sent: Said) -> Bool {
  db.verses.row((key.0, key.2)) is some(verse)
    and verse.reference == sent.reference
    and verse.words == sent.words
}

spec fn is_last(db: State, key: VerseKey, among: [VerseKey]) -> Bool {
  facts.confirmation(db, key) is some(last) and among.all(other_key => {
    facts.confirmation(db, other_key) is some(other)
      and (other.serial, other.at) <= (last.serial, last.at)
  })
}
