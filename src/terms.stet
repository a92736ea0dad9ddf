// The class works through one term at a time, and each term has a window of its own.
import calls { Edit }
import time
import server/backend { Staff }
import server/store
import ../share/term_plan { Picture, Share }
import ./state { Place, State, TermName }

pub data Plan {
  name: TermName,
  share: Share = 5,
  picture: Picture = :dove,
  last_day: time.Date? = none,
}

pub data Term { number: Int, plan: Plan, is_finished: Bool }

// This and `to_save` take their records apart, so a new field won't compile until it's listed here.
pub fn shown(number: Int, saved: state.Term) -> Term {
  state.Term { name, share, picture, last_day, is_finished } = saved
  Term { number, plan: Plan { name, share, picture, last_day }, is_finished }
}

fn to_save(plan: Plan) -> state.Term {
  Plan { name, share, picture, last_day } = plan
  state.Term { name, share, picture, last_day }
}

// Each saved term, from the first, as a claim expects to see it sent.
pub spec fn as_saved(db: State) -> [Term] {
  db.terms.entries().map(((number, saved)) => Term {
    number,
    plan: Plan {
      name: saved.name,
      share: saved.share,
      picture: saved.picture,
      last_day: saved.last_day,
    },
    is_finished: saved.is_finished,
  })
}

pub fn all(db: State) -> List<Term> {
  claim result == as_saved(db)

  db.terms.all().to_list().map(((number, saved)) => shown(number, saved))
}

pub fn attended_by(db: State, child_id: Str) -> List<Term> {
  claim result == as_saved(db).filter(term => db.places.row((term.number, child_id)) is not none)

  all(db).filter(term => db.places.has((term.number, child_id)))
}

export query latest(_: Staff, db: State) -> Term? {
  number = db.latest_term()
  shown(number, try db.terms.get(number))
}

// The children who were in the class at the end of the last term get places in the new one.
export mutation start(_: Staff, edit db: State, plan: Plan) {
  spec last = old db.latest_term()
  claim succeeds == not (old db).is_open(last)
  claim if succeeds {
    db.latest_term() == last + 1
      and db.terms.row(last + 1) == state.Term {
        name: plan.name,
        share: plan.share,
        picture: plan.picture,
        last_day: plan.last_day,
      }
      and db.terms.differs_only_at(old db.terms, last + 1)
      and identical(db, State { ..old db, terms: db.terms, places: db.places })
  }

  claim if succeeds {
    every key: (Int, Text) {
      goes_on = key.0 == last + 1 and (old db).is_in_class(last, key.1)
      db.places.row(key) == if goes_on { Place {} } else { (old db).places.row(key) }
    }
  }

  previous = db.latest_term()
  if db.is_open(previous) {
    fail calls.invalid("A term is already under way. Finish it before you start another.")
  }

  db.terms.insert(previous + 1, to_save(plan))
  carry_over(edit db.places, previous, previous + 1)
}

fn carry_over(edit places: store.Table<(Int, Text), Place>, from: Int, to: Int) {
  claim every key: (Int, Text) {
    goes_on = key.0 == to and (old places).row((from, key.1))?.has_left == false
    places.row(key) == if goes_on { Place {} } else { (old places).row(key) }
  }

  staying = places.all().under(from).keys().filter(key => places.get(key)?.has_left == false)
  for done, (_, child_id) in staying {
    invariant every key: (Int, Text) {
      is_done = key.0 == to and staying[..done].has((from, key.1))
      places.row(key) == if is_done { Place {} } else { (old places).row(key) }
    }

    places.put((to, child_id), Place {})
  }
}

export mutation update(_: Staff, edit db: State, number: Int, change: Edit<Plan>) -> Plan {
  claim if succeeds {
    changes_only(old db, db, number)
      and db.terms.row(number) == state.Term {
        name: result.name,
        share: result.share,
        picture: result.picture,
        last_day: result.last_day,
      }
  }

  plan = change.over(shown(number, open(db, number)).plan)
  db.terms.put(number, to_save(plan))
  plan
}

export mutation finish(_: Staff, edit db: State, number: Int) {
  claim succeeds == (old db).is_open(number)
  claim if succeeds { sets_finished(old db, db, number, true) }

  saved = open(db, number)
  db.terms.put(number, state.Term { ..saved, is_finished: true })
}

export mutation reopen(_: Staff, edit db: State, number: Int) {
  claim succeeds == old (db.terms.has(number) and number == db.latest_term())
  claim if succeeds { sets_finished(old db, db, number, false) }

  saved = db.terms.get(number) else fail calls.not_found()
  if number != db.latest_term() {
    fail calls.invalid("A newer term has started, so this one can't be reopened.")
  }

  db.terms.put(number, state.Term { ..saved, is_finished: false })
}

// Returns a term that may still change. A screen that was drawn before it finished is refused here.
pub fn open(db: State, number: Int) -> state.Term {
  saved = db.terms.get(number) else fail calls.not_found()
  if saved.is_finished {
    fail calls.invalid("That term has finished, so it can't be changed.")
  }

  saved
}

spec fn changes_only(before: State, after: State, number: Int) -> Bool {
  after.terms.differs_only_at(before.terms, number)
    and identical(after, State { ..before, terms: after.terms })
}

spec fn sets_finished(before: State, after: State, number: Int, is_finished: Bool) -> Bool {
  changes_only(before, after, number)
    and before.terms.row(number) is some(saved)
    and after.terms.row(number) == state.Term { ..saved, is_finished }
}
