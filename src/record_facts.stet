// What it means for a child's record to agree with the saved rows. records.stet claims that it
// does.
import ./facts
import ./records { Entry, Record, Status }
import ./state { State, VerseKey }

pub spec fn is_as_saved(db: State, record: Record) -> Bool {
  (term, child_id) = (record.term.number, record.child_id)
  facts.is_tally_of(db, term, child_id, record.tally)
    and record.term.plan.share == facts.term_share(db, term)
    and 1 <= facts.share(db, term, child_id) <= record.term.plan.share
    and record.tally.panes <= facts.share(db, term, child_id)
    and are_entries_of(db, term, child_id, record.entries)
}

// The term's verses are each there once, and as many are marked as panes as the child has filled.
pub spec fn are_entries_of(db: State, term: Int, child_id: Str, listed: [Entry]) -> Bool {
  has_each_verse = every id: Text {
    listed.any(entry => entry.verse.id == id) == (db.verses.row((term, id)) is not none)
  }

  marks_panes = if facts.lists_what_was_said(db) {
    listed.count(entry => entry.status is :confirmed(_, :pane)) == facts.panes(db, term, child_id)
  } else {
    true
  }

  has_each_verse
    and listed.all_distinct(entry => entry.verse.id)
    and listed.all(entry => is_status_of(db, (term, child_id, entry.verse.id), entry.status))
    and marks_panes
}

// A confirmation hides a report, and a report hides a try.
pub spec fn is_status_of(db: State, key: VerseKey, status: Status) -> Bool {
  if db.confirmations.row(key) is not none {
    return status is :confirmed(at, _) and facts.confirmation(db, key)?.at == at
  }

  if db.reports.row(key) is not none {
    return status is :practiced(at) and facts.report(db, key)?.at == at
  }

  if db.attempts.row(key) is not none {
    return status is :keep_practicing(at, tip)
      and facts.attempt(db, key) is some(saved)
      and saved.at == at
      and saved.tip == tip
  }

  status is :not_started
}

// If every verse that was said has an entry, as many entries are marked as panes as earned one.
pub proof fn marks_each_pane(listed: [Entry], said: Map<Text, Status>) {
  require listed.all_distinct(entry => entry.verse.id)
  require every entry in listed {
    said.get(entry.verse.id)
      == if entry.status is :confirmed(_, _) { some(entry.status) } else { none }
  }

  claim if every id, _ in said { listed.any(entry => entry.verse.id == id) } {
    listed.count(entry => entry.status is :confirmed(_, :pane))
      == said.values().count(status => status is :confirmed(_, :pane))
  }

  marked = listed.filter(entry => entry.status is :confirmed(_, :pane)).map(entry => entry.verse.id)
  earned = said.keys().filter(id => said.get(id) is some(:confirmed(_, :pane)))
  prove earned.all_distinct(id => id)
  prove earned.size == said.values().count(status => status is :confirmed(_, :pane))
  prove every id in marked { earned.has(id) }
  pigeonhole(marked, id => id, earned)
  if every id, _ in said { listed.any(entry => entry.verse.id == id) } {
    prove every id in earned { marked.has(id) }
    pigeonhole(earned, id => id, marked)
  }
}

// In a list of all that a child has said, in order, each verse's position is how many came before
// it.
pub proof fn counts_earlier(db: State, term: Int, child_id: Text, said: [(Moment, Text)], at: Int) {
  require 0 <= at < said.size
  require every id: Text {
    said.any(it => it.1 == id) == (db.confirmations.row((term, child_id, id)) is not none)
  }

  require said.strictly_sorted(
    (a, b) => facts.comes_before(db, (term, child_id, a.1), (term, child_id, b.1))
  )
  claim facts.said_earlier(db, (term, child_id, said[at].1)).size == at

  earlier = facts.said_earlier(db, (term, child_id, said[at].1))
  listed = said[..at].map(it => (term, child_id, it.1))
  prove earlier.all_distinct(key => key)
  prove listed.all_distinct(key => key)
  prove every key in listed { earlier.has(key) }
  prove every key in earlier { listed.has(key) }
  pigeonhole(listed, key => key, earlier)
  pigeonhole(earlier, key => key, listed)
}
