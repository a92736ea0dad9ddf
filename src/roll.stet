// The teacher's view of the whole class in the latest term, and of whose turn it is to be heard.
import fields
import server/backend { Staff }
import server/private_rows { Reader }
import ./access
import ./account
import ./facts
import ./parents
import ./records
import ./shares { Tally }
import ./state { State }
import ./terms { Term }

// `practiced` has the references of the verses that are waiting to be heard.
pub data Pupil {
  key id: Text,
  name: Text,
  is_in_class: Bool,
  parents: List<Text>,
  tally: Tally,
  last_heard: Moment?,
  practiced: List<Text>,
}

pub Pupil is fields.Fields

export query everyone(staff: Staff, db: State) -> List<Pupil> {
  term = terms.latest(staff, db) else return []
  db.children.all().keys().map(id => pupil(db, access.teachers_reader(staff, id), term))
}

// `for_stars` have filled their share, and have practiced another verse.
pub data Turns { for_panes: List<Pupil>, for_stars: List<Pupil>, verse_count: Int }

export query turns(staff: Staff, db: State) -> Turns {
  pupils = everyone(staff, db).filter(it => it.is_in_class)
  Turns {
    for_panes: by_longest_wait(pupils.filter(it => it.tally.to_fill > 0)),
    for_stars: by_longest_wait(
      pupils.filter(it => it.tally.to_fill == 0 and not it.practiced.is_empty())
    ),
    verse_count: db.verses.count_under(db.latest_term()),
  }
}

// Practice doesn't move a child up, or the families who report most would always be heard first.
fn by_longest_wait(pupils: [Pupil]) -> List<Pupil> {
  claim is_permutation(result, pupils)

  // Nobody waits behind a child who has been heard since they were.
  claim every later in 0..result.size {
    every earlier in 0..later {
      if result[earlier].last_heard is some(heard) {
        result[later].last_heard is some(heard_later) and heard.ms() <= heard_later.ms()
      }
    }
  }

  pupils.sorted_by(it => (it.last_heard is not none, it.last_heard?.ms() else 0))
}

fn pupil(db: State, reader: Reader, term: Term) -> Pupil {
  proved require term.plan.share == facts.share(db, term.number)

  id = reader.owner
  practiced = records.entries(db, reader, term).filter(entry => entry.status is :practiced(_))
  Pupil {
    id,
    name: access.child_name(db, reader),
    is_in_class: db.is_in_class(term.number, id),
    parents: parents.ids_for(db, id).map(parent_id => account.name_of(db, parent_id)),
    tally: shares.tally(db.standing(term.number, id), term.plan.share),
    last_heard: last_heard(db, reader, term.number),
    practiced: practiced.map(entry => entry.verse.details.reference),
  }
}

// A try that didn't succeed counts too.
fn last_heard(db: State, reader: Reader, term: Int) -> Moment? {
  said = db.confirmations.all().under((term, reader.owner))
  tried = db.attempts.all().under((term, reader.owner))
  times = said.map(row => access.opened(reader, row.value()).at)
    + tried.map(row => access.opened(reader, row.value()).at)
  times.max()
}
