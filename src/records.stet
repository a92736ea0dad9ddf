// A child's record, which only their own parents and the teachers can open.
import calls
import server/backend { User }
import server/private_rows { Reader }
import ./access
import ./hearing { Reward }
import ./shares { Tally }
import ./state { ChildName, State, VerseKey }
import ./terms { Term }
import ./verses { Verse }

pub type Status =
  | not_started
  | practiced(at: Moment)
  | keep_practicing(at: Moment, tip: Text)
  | confirmed(at: Moment, reward: Reward)

pub data Entry { verse: Verse, status: Status }

// One term of a child's record. `terms` has each one that they've had a place in.
pub data Record {
  key child_id: Text,
  name: ChildName,
  term: Term,
  terms: List<Term>,
  has_left: Bool,
  tally: Tally,
  entries: List<Entry>,
  may_report: Bool,
  may_hear: Bool,
}

// Without a `term`, this gives the latest that the child was in.
export query of_child(user: User, db: State, child_id: Text, term: Int? = none) -> Record {
  reader = access.reader_for(db, user, child_id)
  name = access.child_name(db, reader)
  attended = terms.attended_by(db, child_id)
  chosen = attended.last_where(it => term is none or it.number == term)
    else fail calls.not_found("{name} wasn't in the class that term.")

  standing = db.standing(chosen.number, child_id)
  is_underway = not chosen.is_finished and not standing.has_left
  Record {
    child_id,
    name,
    term: chosen,
    terms: attended,
    has_left: standing.has_left,
    tally: shares.tally(standing, chosen.plan.share),
    entries: entries(db, reader, chosen),
    may_report: is_underway and db.is_parent_of(user.id, child_id),
    may_hear: is_underway and access.is_teacher(user),
  }
}

// The records of the user's own children.
export query mine(user: User, db: State) -> List<Record> {
  access.own_children(db, user).map(child_id => of_child(user, db, child_id))
}

pub fn entries(db: State, reader: Reader, term: Term) -> List<Entry> {
  said = confirmed_verses(db, reader, term)
  verses.of_term(db, term.number).map(verse => {
    key = (term.number, Text(reader.owner), verse.id)
    Entry { verse, status: said.get(verse.id) else unconfirmed(db, reader, key) }
  })
}

fn unconfirmed(db: State, reader: Reader, key: VerseKey) -> Status {
  if db.reports.get(key) is some(row) { return :practiced(access.opened(reader, row).at) }
  attempt = access.opened(reader, db.attempts.get(key) else return :not_started)
  :keep_practicing(attempt.at, attempt.tip)
}

// By verse. The first that a child said are their panes, wherever those come in the term's list.
fn confirmed_verses(db: State, reader: Reader, term: Term) -> Map<Text, Status> {
  rows = db.confirmations.all().under((term.number, reader.owner))
  in_order = rows.map(row => (access.opened(reader, row.value()).at, row.key().2)).sorted()
  var said = Map<Text, Status>()
  for earlier, (at, verse_id) in in_order {
    said[verse_id] = :confirmed(at, if earlier < term.plan.share { :pane } else { :star })
  }

  said
}
