// The shared windows, one for each term.
import server/backend { User }
import server/private_rows
import ./access
import ./shares { Glass }
import ./state { State }
import ./terms { Term }

// Everyone in the class is sent the same.
pub data Window { term: Term, glass: Glass }

// Gives the latest first.
export query all(user: User, db: State) -> List<Window> {
  // A window is made without opening any child's rows, so it can't carry their names.
  claim never uses private_rows.read_as

  if not access.may_see_windows(db, user) { return [] }
  db.terms.all().reversed().map(row => window(db, terms.shown(row.key(), row.value())))
}

fn window(db: State, term: Term) -> Window {
  places = db.places.all().under(term.number).keys()
  class = places.map(((number, child_id)) => db.standing(number, child_id))
  Window { term, glass: shares.glass(class, term.plan.share) }
}
