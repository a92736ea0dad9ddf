// A child's record, which only their own parents and the teachers can open.
import calls
import server/backend { User }
import server/private_rows { Reader }
import ../share/term_plan { Share }
import ./access
import ./facts
import ./hearing { Reward }
import ./record_facts { are_entries_of, is_as_saved, is_status_of }
import ./shares { Tally }
import ./state { ChildName, State, VerseKey }
import ./terms { Term }
import ./verses { Verse }

pub type Status =
  | not_started
  | practiced(at: Moment)
  | keep_practicing(at: Moment, tip: Text)
  | confirmed(at: Moment, reward: Reward)

pub data Entry { verse: Verse, status: Status }

// One term of a child's record. `terms` has each one that they've had a place in.
pub data Record {
  key child_id: Text,
  name: ChildName,
  term: Term,
  terms: List<Term>,
  has_left: Bool,
  tally: Tally,
  entries: List<Entry>,
  may_report: Bool,
  may_hear: Bool,
}

// Without a `term`, this gives the latest that the child was in.
export query of_child(user: User, db: State, child_id: Text, term: Int? = none) -> Record {
  spec may_open = facts.is_teacher(user) or facts.is_parent_of(db, user, child_id)
  spec has_term = any number: Int {
    (term is none or term == number) and facts.took_part(db, number, child_id)
  }

  claim succeeds == (may_open and db.children.row(child_id) is not none and has_term)
  claim if succeeds {
    result.child_id == child_id and (term is none or result.term.number == term)
  }

  claim if succeeds { is_as_saved(db, result) }

  reader = access.reader_for(db, user, child_id)
  name = access.child_name(db, reader)
  attended = terms.attended_by(db, child_id)
  chosen = attended.last_where(it => term is none or it.number == term)
    else fail calls.not_found("{name} wasn't in the class that term.")

  standing = db.standing(chosen.number, child_id)
  is_underway = not chosen.is_finished and not standing.has_left
  Record {
    child_id,
    name,
    term: chosen,
    terms: attended,
    has_left: standing.has_left,
    tally: shares.tally(standing, chosen.plan.share),
    entries: entries(db, reader, chosen),
    may_report: is_underway and db.is_parent_of(user.id, child_id),
    may_hear: is_underway and access.is_teacher(user),
  }
}

// The records of the user's own children.
export query mine(user: User, db: State) -> List<Record> {
  claim if succeeds {
    every child_id: Text {
      result.any(record => record.child_id == child_id) == facts.is_parent_of(db, user, child_id)
    }
  }

  claim if succeeds {
    every record in result { is_as_saved(db, record) }
  }

  access.own_children(db, user).map(child_id => of_child(user, db, child_id))
}

pub fn entries(db: State, reader: Reader, term: Term) -> List<Entry> {
  proved require term.plan.share == facts.term_share(db, term.number)
  claim are_entries_of(db, term.number, reader.owner, result)

  share = db.standing(term.number, reader.owner).share(term.plan.share)
  said = confirmed_verses(db, reader, term.number, share)
  listed = verses.of_term(db, term.number).map(verse => {
    key = (term.number, Text(reader.owner), verse.id)
    Entry { verse, status: said.get(verse.id) else unconfirmed(db, reader, key) }
  })

  prove every entry in listed {
    is_status_of(db, (term.number, reader.owner, entry.verse.id), entry.status)
  }

  prove every id: Text {
    listed.any(entry => entry.verse.id == id) == (db.verses.row((term.number, id)) is not none)
  }

  proof record_facts.marks_each_pane(listed, said)
  listed
}

fn unconfirmed(db: State, reader: Reader, key: VerseKey) -> Status {
  if db.reports.get(key) is some(row) { return :practiced(access.opened(reader, row).at) }
  attempt = access.opened(reader, db.attempts.get(key) else return :not_started)
  :keep_practicing(attempt.at, attempt.tip)
}

// By verse. The first that a child said are their panes, wherever those come in the term's list.
pub fn confirmed_verses(db: State, reader: Reader, term: Int, share: Share) -> Map<Text, Status> {
  claim every id: Text {
    result.has(id) == (db.confirmations.row((term, reader.owner, id)) is not none)
  }

  claim every id, status in result { is_status_of(db, (term, reader.owner, id), status) }
  claim result.values().count(status => status is :confirmed(_, :pane))
    == min(share, facts.verses_said(db, term, reader.owner))

  claim every id, status in result {
    (status is :confirmed(_, :pane))
      == (facts.said_earlier(db, (term, reader.owner, id)).size < share)
  }

  in_order = said_in_order(db, reader, term)
  var said = Map<Text, Status>()
  for earlier, (at, verse_id) in in_order {
    invariant every id: Text { said.has(id) == in_order[..earlier].any(it => it.1 == id) }
    invariant said.values().count(status => status is :confirmed(_, :pane)) == min(share, earlier)

    said[verse_id] = :confirmed(at, if earlier < share { :pane } else { :star })
  }

  said
}

// When the child said each verse, and its id. Those that have no serial come first, by their times.
fn said_in_order(db: State, reader: Reader, term: Int) -> List<(Moment, Text)> {
  claim result.size == facts.verses_said(db, term, reader.owner) and result.all_distinct(it => it.1)
  claim every id: Text {
    result.any(it => it.1 == id) == (db.confirmations.row((term, reader.owner, id)) is not none)
  }

  claim every (at, id) in result { facts.confirmation(db, (term, reader.owner, id))?.at == at }
  claim every i in 0..result.size {
    facts.said_earlier(db, (term, reader.owner, result[i].1)).size == i
  }

  rows = db.confirmations.all().under((term, reader.owner)).to_list()
  prove every (key, _) in rows { key.0 == term and key.1 == reader.owner }
  prove rows.map(row => row.0).all_distinct(key => key)
  prove rows.all_distinct(row => row.0.2)
  said = rows.map(((key, row)) => (access.opened(reader, row).at, key.2))
  prove said.all_distinct(it => it.1)
  prove every (at, id) in said { facts.confirmation(db, (term, reader.owner, id))?.at == at }
  prove every id: Text {
    if db.confirmations.row((term, reader.owner, id)) is not none { said.any(it => it.1 == id) }
  }

  in_order =
    said.sorted_by(((at, id)) => (serial_of(db, reader, (term, Text(reader.owner), id)), at, id))
  prove in_order.all_distinct(it => it.1)
  prove every (at, id) in in_order { facts.confirmation(db, (term, reader.owner, id))?.at == at }
  prove every id: Text {
    in_order.any(it => it.1 == id) == (db.confirmations.row((term, reader.owner, id)) is not none)
  }

  prove in_order.strictly_sorted(
    (a, b) => facts.comes_before(db, (term, reader.owner, a.1), (term, reader.owner, b.1))
  )
  prove every i in 0..in_order.size {
    facts.said_earlier(db, (term, reader.owner, in_order[i].1)).size == i
  } by {
    record_facts.counts_earlier(db, term, reader.owner, in_order, i)
  }

  in_order
}

fn serial_of(db: State, reader: Reader, key: VerseKey) -> Text {
  access.opened(reader, db.confirmations.get(key) else panic("the verse was confirmed")).serial
}
