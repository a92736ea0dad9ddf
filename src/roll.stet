// The teacher's view of the whole class in the latest term, and of whose turn it is to be heard.
import fields
import server/backend { Staff }
import server/private_rows { Reader }
import ../share/term_plan { Share }
import ./access
import ./account
import ./facts
import ./line_facts
import ./parents
import ./records
import ./shares { Tally }
import ./state { State }
import ./terms { Term }

// `practiced` has the references of the verses that are waiting to be heard.
pub data Pupil {
  key id: Text,
  name: Text,
  is_in_class: Bool,
  parents: List<Text>,
  own_share: Share?,
  tally: Tally,
  last_heard: Moment?,
  practiced: List<Text>,
}

pub Pupil is fields.Fields

export query everyone(staff: Staff, db: State) -> List<Pupil> {
  spec latest = db.latest_term()
  claim succeeds and every id: Text {
    result.any(it => it.id == id)
      == (db.terms.row(latest) is not none and db.children.row(id) is not none)
  }

  claim succeeds and result.strictly_sorted((a, b) => a.id < b.id)
  claim succeeds and result.all(it => line_facts.is_as_saved(db, latest, it))

  term = terms.latest(staff, db) else return []
  db.children.all().keys().map(id => pupil(db, access.teachers_reader(staff, id), term))
}

// `for_stars` have filled their share, and have practiced another verse.
pub data Turns { for_panes: List<Pupil>, for_stars: List<Pupil>, verse_count: Int }

export query turns(staff: Staff, db: State) -> Turns {
  spec term = db.latest_term()
  claim succeeds and every id: Text {
    result.for_panes.any(it => it.id == id) == line_facts.has_panes_to_fill(db, term, id)
  }

  claim succeeds and every id: Text {
    result.for_stars.any(it => it.id == id) == line_facts.is_ready_for_star(db, term, id)
  }

  claim succeeds and line_facts.is_fair_line(db, term, result.for_panes)
  claim succeeds and line_facts.is_fair_line(db, term, result.for_stars)

  pupils = everyone(staff, db).filter(it => it.is_in_class)
  prove pupils.strictly_sorted((a, b) => a.id < b.id)
  filling = pupils.filter(it => it.tally.to_fill > 0)
  ready = pupils.filter(it => it.tally.to_fill == 0 and not it.practiced.is_empty())
  prove filling.strictly_sorted((a, b) => a.id < b.id)
  prove ready.strictly_sorted((a, b) => a.id < b.id)
  prove every it in filling { line_facts.has_panes_to_fill(db, term, it.id) }
  prove every it in ready { line_facts.is_ready_for_star(db, term, it.id) }
  Turns {
    for_panes: by_longest_wait(filling),
    for_stars: by_longest_wait(ready),
    verse_count: db.verses.count_under(db.latest_term()),
  }
}

// Practice doesn't move a child up, or the families who report most would always be heard first.
fn by_longest_wait(pupils: [Pupil]) -> List<Pupil> {
  proved require pupils.strictly_sorted((a, b) => a.id < b.id)
  claim is_permutation(result, pupils)
  claim line_facts.breaks_ties_by_id(result)
  claim line_facts.goes_by_longest_wait(result)

  pupils.sorted_by(it => (it.last_heard is not none, it.last_heard?.ms() else 0))
}

fn pupil(db: State, reader: Reader, term: Term) -> Pupil {
  proved require term.plan.share == facts.term_share(db, term.number)
  claim succeeds == (db.children.row(reader.owner) is not none)
  claim if succeeds {
    result.id == reader.owner and line_facts.is_as_saved(db, term.number, result)
  }

  id = reader.owner
  practiced = records.entries(db, reader, term).filter(entry => entry.status is :practiced(_))
  Pupil {
    id,
    name: access.child_name(db, reader),
    is_in_class: db.is_in_class(term.number, id),
    parents: parents.ids_for(db, id).map(parent_id => account.name_of(db, parent_id)),
    own_share: db.own_share(term.number, id),
    tally: shares.tally(db.standing(term.number, id), term.plan.share),
    last_heard: last_heard(db, reader, term.number),
    practiced: practiced.map(entry => entry.verse.details.reference),
  }
}

// A try that didn't succeed counts too.
fn last_heard(db: State, reader: Reader, term: Int) -> Moment? {
  claim line_facts.is_last_hearing(db, term, reader.owner, result)

  said = db.confirmations.all().under((term, reader.owner)).to_list()
  tried = db.attempts.all().under((term, reader.owner)).to_list()
  times = said.map(((_, row)) => access.opened(reader, row).at)
    + tried.map(((_, row)) => access.opened(reader, row).at)

  // `times` has each of the child's hearings, and nothing else.
  spec id = reader.owner
  prove every (key, row) in said {
    facts.confirmation(db, (term, id, key.2))?.at == access.opened(reader, row).at
  }

  prove every (key, row) in tried {
    facts.attempt(db, (term, id, key.2))?.at == access.opened(reader, row).at
  }

  prove every at in times { line_facts.was_heard_at(db, term, id, at) }
  prove every verse_id: Text {
    if facts.confirmation(db, (term, id, verse_id)) is some(row) { times.has(row.at) }
  }

  prove every verse_id: Text {
    if facts.attempt(db, (term, id, verse_id)) is some(row) { times.has(row.at) }
  }

  prove every at: Moment {
    if line_facts.was_heard_at(db, term, id, at) { times.has(at) }
  }

  times.max()
}
