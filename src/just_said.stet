// The verse that was just said, which a teacher shows to the class beside the large window.
import server/backend { Staff }
import ./access
import ./confirmations
import ./facts
import ./state { Confirmation, Reference, State, VerseKey, Words }
import ./terms

// The last verse that filled a pane, and how many did. It doesn't say for whom.
pub data Said { reference: Reference, words: Words, count: Size }

// Looks at an open term's confirmations from `from` up to `until`, and gives none if none of them
// fills a pane. The page passes the start of today and of tomorrow, since only it knows the
// reader's calendar. Stars are left out, since the class has just heard who said the verse.
export query between(staff: Staff, db: State, term: Int, from: Moment, until: Moment) -> Said? {
  spec panes = facts.panes_between(db, term, from, until)
  claim succeeds
    and (result is none) == (db.terms.row(term)?.is_finished != false or panes.is_empty())

  // Taking a confirmation back removes its row, so it's then neither shown nor counted.
  claim succeeds
    and if result is some(sent) {
      sent.count == panes.size
        and panes.any(key => is_listed_as(db, key, sent) and is_last(db, key, panes))
    }

  if not db.is_open(term) { return none }
  said = panes_among(staff, db, term, said_between(staff, db, term, from, until))
  last = try said.max_by(key => confirmations.rank(key, opened(staff, db, key)))
  verse = db.verses.get((term, last.2)) else panic("a confirmed verse stays on the list")
  Said { reference: verse.reference, words: verse.words, count: said.size }
}

fn said_between(staff: Staff, db: State, term: Int, from: Moment, until: Moment) -> List<VerseKey> {
  claim result == facts.said_between(db, term, from, until)

  keys = db.confirmations.all().under(term).keys()

  // The walk and the table's rows have the same keys, and both are in order.
  spec saved = db.confirmations.entries().map(row => row.0).filter(key => key.0 == term)
  proof same_members_sorted(keys, saved, (a, b) => a < b)
  keys.filter(key => from <= opened(staff, db, key).at < until)
}

// Keeps those that fill a pane. Each child's panes are worked out just once.
fn panes_among(staff: Staff, db: State, term: Int, said: [VerseKey]) -> List<VerseKey> {
  proved require db.is_open(term)
  proved require every key in said { key.0 == term and db.confirmations.row(key) is not none }
  claim succeeds and result == said.filter(key => facts.fills_pane(db, key))

  term_share = terms.open(db, term).share
  var by_child = Map<Text, Set<Text>>()
  for done, (_, child_id, _) in said {
    invariant every key in said[..done] { by_child.has(key.1) }
    invariant every key in said {
      if by_child.get(key.1) is some(panes) { panes.has(key.2) == facts.fills_pane(db, key) }
    }

    if by_child.has(child_id) { continue }
    reader = access.teachers_reader(staff, child_id)
    by_child[child_id] = confirmations.panes(db, reader, term, term_share)
  }

  said.filter(key => by_child.get(key.1) is some(panes) and panes.has(key.2))
}

fn opened(staff: Staff, db: State, key: VerseKey) -> Confirmation {
  claim facts.confirmation(db, key) == result

  row = db.confirmations.get(key) else panic("the verse was confirmed")
  access.opened(access.teachers_reader(staff, key.1), row)
}

spec fn is_listed_as(db: State, key: VerseKey, sent: Said) -> Bool {
  db.verses.row((key.0, key.2)) is some(verse)
    and verse.reference == sent.reference
    and verse.words == sent.words
}

spec fn is_last(db: State, key: VerseKey, among: [VerseKey]) -> Bool {
  among.all(other => other == key or facts.comes_before(db, other, key))
}
