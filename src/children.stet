// How a teacher keeps the list of children.
import calls { Edit }
import server/backend { Staff, Tx }
import server/private_rows { Private }
import ./access
import ./facts
import ./parents
import ./spelling
import ./state { Child, ChildName, Place, State, VerseKey }
import ./terms

// Returns the child's id.
export mutation add(staff: Staff, edit db: State, edit tx: Tx, name: ChildName) -> Text {
  spec latest = old db.latest_term()
  claim if succeeds {
    db.is_in_class(latest, result) and db.places.differs_only_at(old db.places, (latest, result))
  }

  claim if succeeds {
    db.children.differs_only_at(old db.children, result)
      and identical(db, State { ..old db, children: db.children, places: db.places })
  }

  term = open_term(db)
  id = tx.new_id()
  save_name(staff, edit db, id, name)
  db.places.insert((term, id), Place {})
  id
}

export mutation rename(
  staff: Staff,
  edit db: State,
  id: Text,
  change: Edit<ChildName>,
) -> ChildName {
  claim if succeeds {
    db.children.differs_only_at(old db.children, id)
      and identical(db, State { ..old db, children: db.children })
  }

  name = change.over(access.child_name(db, access.teachers_reader(staff, id)))
  save_name(staff, edit db, id, name)
  name
}

// What a teacher can do about a child's place. `is_in_class` is none between terms.
pub data Enrollment { is_in_class: Bool?, may_delete: Bool }

export query enrollment(staff: Staff, db: State, id: Text) -> Enrollment {
  access.check_child_exists(db, staff, id)
  term = db.latest_term()
  Enrollment {
    is_in_class: if db.is_open(term) { db.is_in_class(term, id) } else { none },
    may_delete: is_in_no_window(db, id),
  }
}

// The panes that a child has filled stay lit when they leave, and the rest come out of the window.
export mutation set_in_class(staff: Staff, edit db: State, id: Text, is_in_class: Bool) {
  spec latest = old db.latest_term()
  claim succeeds == old (db.children.has(id) and db.is_open(latest))
  claim if succeeds { db.is_in_class(latest, id) == is_in_class }
  claim every key: (Int, Text) {
    key == (latest, id) or db.places.row(key) == (old db).places.row(key)
  }

  claim identical(db, State { ..old db, places: db.places })

  access.check_child_exists(db, staff, id)
  term = open_term(db)
  if is_in_class != db.is_in_class(term, id) {
    db.places.put((term, id), Place { has_left: not is_in_class })
  }
}

// For a child who was entered by mistake.
export mutation delete(staff: Staff, edit db: State, id: Text) {
  spec latest = old db.latest_term()

  claim succeeds
    == old (db.children.has(id) and db.is_open(latest) and not facts.is_part_of_a_window(db, id))
  claim if succeeds and facts.is_valid(old db) { facts.is_forgotten(db, id) }

  // It takes the child, their place, their reports, their tries and their links, and nothing else.
  claim if succeeds {
    db.children.row(id) is none
      and db.children.differs_only_at(old db.children, id)
      and db.places.row((latest, id)) is none
      and db.places.differs_only_at(old db.places, (latest, id))
      and identical(db.names, old db.names)
      and identical(db.terms, old db.terms)
      and identical(db.verses, old db.verses)
      and identical(db.confirmations, old db.confirmations)
  }

  claim if succeeds {
    every key: VerseKey {
      if key.0 == latest and key.1 == id {
        db.reports.row(key) is none and db.attempts.row(key) is none
      } else {
        identical(db.reports.row(key), (old db).reports.row(key))
          and identical(db.attempts.row(key), (old db).attempts.row(key))
      }
    }
  }

  claim if succeeds {
    every key: (Text, Text) {
      db.parents.row(key) == if key.1 == id { none } else { (old db).parents.row(key) }
    }
  }

  access.check_child_exists(db, staff, id)
  term = open_term(db)
  if not is_in_no_window(db, id) {
    fail calls.invalid("This child is already part of a window. Mark them as having left instead.")
  }

  db.children.remove(id)
  db.places.remove((term, id))
  state.remove_rows(edit db.reports, term, key => key.1 == id)
  state.remove_rows(edit db.attempts, term, key => key.1 == id)
  parent_ids = parents.ids_for(db, id)
  for done, parent_id in parent_ids {
    invariant every key: (Text, Text) {
      is_done = key.1 == id and parent_ids[..done].has(key.0)
      db.parents.row(key) == if is_done { none } else { (old db).parents.row(key) }
    }

    db.parents.remove((parent_id, id))
  }
}

fn is_in_no_window(db: State, id: Str) -> Bool {
  claim result == not facts.is_part_of_a_window(db, id)

  db.standing(db.latest_term(), id).confirmed == 0
    and terms.attended_by(db, id).all(term => not term.is_finished)
}

fn open_term(db: State) -> Int {
  term = db.latest_term()
  if not db.is_open(term) {
    fail calls.invalid("Start a term before you change the class.")
  }

  term
}

// A child who was entered twice would have two shares, and two with one name would be mixed up.
fn save_name(staff: Staff, edit db: State, id: Str, name: ChildName) {
  for other_id in db.children.all().keys() {
    other = access.child_name(db, access.teachers_reader(staff, other_id))
    if other_id != id and spelling.key(other) == spelling.key(name) {
      reason = "{other} is already listed. For another child, add a last name or an initial."
      fail calls.invalid(reason, field: "name")
    }
  }

  db.children.put(id, Private(id, Child { name }))
}
