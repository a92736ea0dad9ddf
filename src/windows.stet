// The shared windows, one for each term.
import server/backend { User }
import server/private_rows
import ./access
import ./facts
import ./shares { Glass }
import ./state { State }
import ./terms { Term }

// Everyone in the class is sent the same.
pub data Window { term: Term, glass: Glass }

// Gives the latest first.
export query all(user: User, db: State) -> List<Window> {
  // A window is made without opening any child's rows, so it can't carry their names.
  claim never uses private_rows.read_as

  claim succeeds
    and if facts.belongs_to_class(db, user) {
      result.map(sent => sent.term) == terms.as_saved(db).reversed()
    } else {
      result.is_empty()
    }

  claim succeeds and every sent in result { adds_up(db, sent) and waits_for_everyone(db, sent) }

  if not access.may_see_windows(db, user) { return [] }
  terms.all(db).reversed().map(term => window(db, term))
}

spec fn adds_up(db: State, sent: Window) -> Bool {
  sent.glass.lit == facts.lit(db, sent.term.number)
    and sent.glass.unlit == facts.unlit(db, sent.term.number)
}

// However far ahead the others get, each child's panes stay unlit until that child fills them. The
// window is complete once they all have.
spec fn waits_for_everyone(db: State, sent: Window) -> Bool {
  term = sent.term.number
  keeps_panes = every child_id: Text {
    if facts.is_in_class(db, term, child_id) {
      sent.glass.unlit >= facts.share(db, term, child_id) - facts.verses_said(db, term, child_id)
    }
  }

  is_all_said = every child_id: Text {
    if facts.is_in_class(db, term, child_id) {
      facts.verses_said(db, term, child_id) >= facts.share(db, term, child_id)
    }
  }

  keeps_panes and (sent.glass.unlit == 0) == is_all_said
}

fn window(db: State, term: Term) -> Window {
  proved require term.plan.share == facts.term_share(db, term.number)
  claim result.term == term
  claim adds_up(db, result)
  claim waits_for_everyone(db, result)

  class = placed_children(db, term.number).map(child_id => db.standing(term.number, child_id))
  Window { term, glass: shares.glass(class, term.plan.share) }
}

fn placed_children(db: State, term: Int) -> List<Text> {
  claim result == facts.children_in(db, term)
  claim every child_id: Text {
    result.has(child_id) == (db.places.row((term, child_id)) is not none)
  }

  places = db.places.all().under(term).keys()

  // The walk and the table's rows have the same keys, and both are in order.
  spec saved = db.places.entries().filter(row => row.0.0 == term).map(row => row.0)
  proof same_members_sorted(places, saved, (a, b) => a < b)
  places.map(key => key.1)
}
