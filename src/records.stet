// A child's record, which only their own parents and the teachers can open.
import calls
import server/backend { User }
import server/private_rows { Reader }
import ./access
import ./confirmations
import ./facts
import ./hearing { Reward }
import ./record_facts { are_entries_of, is_as_saved, is_status_of }
import ./shares { Tally }
import ./state { ChildName, State, VerseKey }
import ./terms { Term }
import ./verses { Verse }

pub type Status =
  | not_started
  | practiced(at: Moment)
  | keep_practicing(at: Moment, tip: Text)
  | confirmed(at: Moment, reward: Reward)

pub data Entry { verse: Verse, status: Status }

// One term of a child's record. `terms` has each one that they've had a place in.
pub data Record {
  key child_id: Text,
  name: ChildName,
  term: Term,
  terms: List<Term>,
  has_left: Bool,
  tally: Tally,
  entries: List<Entry>,
  may_report: Bool,
  may_hear: Bool,
}

// Without a `term`, this gives the latest that the child was in.
export query of_child(user: User, db: State, child_id: Text, term: Int? = none) -> Record {
  spec may_open = facts.is_teacher(user) or facts.is_parent_of(db, user, child_id)
  spec has_term = any number: Int {
    (term is none or term == number) and facts.took_part(db, number, child_id)
  }

  claim succeeds == (may_open and db.children.row(child_id) is not none and has_term)
  claim if succeeds {
    result.child_id == child_id and (term is none or result.term.number == term)
  }

  claim if succeeds { is_as_saved(db, result) }

  reader = access.reader_for(db, user, child_id)
  name = access.child_name(db, reader)
  attended = terms.attended_by(db, child_id)
  chosen = attended.last_where(it => term is none or it.number == term)
    else fail calls.not_found("{name} wasn't in the class that term.")

  standing = db.standing(chosen.number, child_id)
  is_underway = not chosen.is_finished and not standing.has_left
  Record {
    child_id,
    name,
    term: chosen,
    terms: attended,
    has_left: standing.has_left,
    tally: shares.tally(standing, chosen.plan.share),
    entries: entries(db, reader, chosen),
    may_report: is_underway and db.is_parent_of(user.id, child_id),
    may_hear: is_underway and access.is_teacher(user),
  }
}

// The records of the user's own children.
export query mine(user: User, db: State) -> List<Record> {
  claim if succeeds {
    every child_id: Text {
      result.any(record => record.child_id == child_id) == facts.is_parent_of(db, user, child_id)
    }
  }

  claim if succeeds {
    every record in result { is_as_saved(db, record) }
  }

  access.own_children(db, user).map(child_id => of_child(user, db, child_id))
}

pub fn entries(db: State, reader: Reader, term: Term) -> List<Entry> {
  proved require term.plan.share == facts.term_share(db, term.number)
  claim are_entries_of(db, term.number, reader.owner, result)

  panes = confirmations.panes(db, reader, term.number, term.plan.share)
  listed = verses.of_term(db, term.number).map(verse => {
    key = (term.number, Text(reader.owner), verse.id)
    Entry { verse, status: status_of(db, reader, key, panes) }
  })

  prove every entry in listed {
    is_status_of(db, (term.number, reader.owner, entry.verse.id), entry.status)
  }

  prove every id: Text {
    listed.any(entry => entry.verse.id == id) == (db.verses.row((term.number, id)) is not none)
  }

  proof record_facts.marks_each_pane(listed, panes)
  listed
}

// A confirmation hides a report, and a report hides a try.
fn status_of(db: State, reader: Reader, key: VerseKey, panes: Set<Text>) -> Status {
  if db.confirmations.get(key) is some(row) {
    return :confirmed(access.opened(reader, row).at, if panes.has(key.2) { :pane } else { :star })
  }

  if db.reports.get(key) is some(row) { return :practiced(access.opened(reader, row).at) }
  attempt = access.opened(reader, db.attempts.get(key) else return :not_started)
  :keep_practicing(attempt.at, attempt.tip)
}
