// The class works through one term at a time, and each term has a window of its own.
import calls { Edit }
import server/backend { Staff }
import server/store
import ../share/term_plan { Picture, Share }
import ./state { Place, State, TermName }

pub data Plan { name: TermName, share: Share = 5, picture: Picture = :dove }
pub data Term { number: Int, plan: Plan, is_finished: Bool }

pub fn shown(number: Int, saved: state.Term) -> Term {
  plan = Plan { name: saved.name, share: saved.share, picture: saved.picture }
  Term { number, plan, is_finished: saved.is_finished }
}

pub fn attended_by(db: State, child_id: Str) -> List<Term> {
  all = db.terms.all().map(row => shown(row.key(), row.value()))
  all.filter(term => db.places.has((term.number, child_id)))
}

export query latest(_: Staff, db: State) -> Term? {
  number = db.latest_term()
  shown(number, try db.terms.get(number))
}

// The children who were in the class at the end of the last term get places in the new one.
export mutation start(_: Staff, edit db: State, plan: Plan) {
  previous = db.latest_term()
  if db.is_open(previous) {
    fail calls.invalid("A term is already under way. Finish it before you start another.")
  }

  Plan { name, share, picture } = plan
  db.terms.insert(previous + 1, state.Term { name, share, picture })
  carry_over(edit db.places, previous, previous + 1)
}

fn carry_over(edit places: store.Table<(Int, Text), Place>, from: Int, to: Int) {
  claim every key: (Int, Text) {
    places.row(key) == (old places).row(key) or (key.0 == to and places.row(key) is not none)
  }

  for ((_, child_id), place) in places.all().under(from).to_list() {
    invariant every key: (Int, Text) {
      places.row(key) == (old places).row(key) or (key.0 == to and places.row(key) is not none)
    }

    if not place.has_left { places.put((to, child_id), Place {}) }
  }
}

export mutation update(_: Staff, edit db: State, number: Int, change: Edit<Plan>) -> Plan {
  plan = change.over(shown(number, open(db, number)).plan)
  db.terms.put(number, state.Term { name: plan.name, share: plan.share, picture: plan.picture })
  plan
}

export mutation finish(_: Staff, edit db: State, number: Int) {
  saved = open(db, number)
  db.terms.put(number, state.Term { ..saved, is_finished: true })
}

export mutation reopen(_: Staff, edit db: State, number: Int) {
  saved = db.terms.get(number) else fail calls.not_found()
  if number != db.latest_term() {
    fail calls.invalid("A newer term has started, so this one can't be reopened.")
  }

  db.terms.put(number, state.Term { ..saved, is_finished: false })
}

// Returns a term that may still change. A screen that was drawn before it finished is refused here.
pub fn open(db: State, number: Int) -> state.Term {
  saved = db.terms.get(number) else fail calls.not_found()
  if saved.is_finished {
    fail calls.invalid("That term has finished, so it can't be changed.")
  }

  saved
}
