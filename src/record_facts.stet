// What it means for a child's record to agree with the saved rows. records.stet claims that it
// does.
import ./facts
import ./records { Entry, Record, Status }
import ./state { State, VerseKey }

pub spec fn is_as_saved(db: State, record: Record) -> Bool {
  (term, child_id) = (record.term.number, record.child_id)
  facts.is_tally_of(db, term, child_id, record.tally)
    and record.term.plan.share == facts.term_share(db, term)
    and 1 <= facts.share(db, term, child_id) <= record.term.plan.share
    and record.tally.panes <= facts.share(db, term, child_id)
    and are_entries_of(db, term, child_id, record.entries)
}

// The term's verses are each there once, and as many are marked as panes as the child has filled.
pub spec fn are_entries_of(db: State, term: Int, child_id: Str, listed: [Entry]) -> Bool {
  has_each_verse = every id: Text {
    listed.any(entry => entry.verse.id == id) == (db.verses.row((term, id)) is not none)
  }

  marks_panes = if facts.lists_what_was_said(db) {
    listed.count(entry => entry.status is :confirmed(_, :pane)) == facts.panes(db, term, child_id)
  } else {
    true
  }

  has_each_verse
    and listed.all_distinct(entry => entry.verse.id)
    and listed.all(entry => is_status_of(db, (term, child_id, entry.verse.id), entry.status))
    and marks_panes
}

// A confirmation hides a report, and a report hides a try.
pub spec fn is_status_of(db: State, key: VerseKey, status: Status) -> Bool {
  if db.confirmations.row(key) is not none {
    return status is :confirmed(at, reward)
      and facts.confirmation(db, key)?.at == at
      and (reward is :pane) == facts.fills_pane(db, key)
  }

  if db.reports.row(key) is not none {
    return status is :practiced(at) and facts.report(db, key)?.at == at
  }

  if db.attempts.row(key) is not none {
    return status is :keep_practicing(at, tip)
      and facts.attempt(db, key) is some(saved)
      and saved.at == at
      and saved.tip == tip
  }

  status is :not_started
}

// If each verse that fills a pane has an entry, just that many entries are marked as panes.
pub proof fn marks_each_pane(listed: [Entry], panes: Set<Text>) {
  require listed.all_distinct(entry => entry.verse.id)
  require every entry in listed {
    (entry.status is :confirmed(_, :pane)) == panes.has(entry.verse.id)
  }

  claim if every id in panes { listed.any(entry => entry.verse.id == id) } {
    listed.count(entry => entry.status is :confirmed(_, :pane)) == panes.size
  }

  marked = listed.filter(entry => entry.status is :confirmed(_, :pane)).map(entry => entry.verse.id)
  pigeonhole(marked, id => id, panes.keys())
  if every id in panes { listed.any(entry => entry.verse.id == id) } {
    pigeonhole(panes.keys(), id => id, marked)
  }
}
