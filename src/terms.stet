// The class works through one term at a time, and each term has a window of its own.
import calls
import server/backend { Staff }
import ../share/term_plan { Picture, Share }
import ./state { State, TermName }

pub data Plan { name: TermName, share: Share = 5, picture: Picture = :dove }
pub data Term { number: Int, plan: Plan, is_finished: Bool }

fn plan_of(saved: state.Term) -> Plan {
  Plan { name: saved.name, share: saved.share, picture: saved.picture }
}

export query latest(_: Staff, db: State) -> Term? {
  number = db.latest_term()
  saved = try db.terms.get(number)
  Term { number, plan: plan_of(saved), is_finished: saved.is_finished }
}

export mutation start(_: Staff, edit db: State, plan: Plan) {
  previous = db.latest_term()
  if db.is_open(previous) {
    fail calls.invalid("A term is already under way. Finish it before you start another.")
  }

  Plan { name, share, picture } = plan
  db.terms.insert(previous + 1, state.Term { name, share, picture })
}
