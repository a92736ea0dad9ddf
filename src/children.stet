// How a teacher keeps the list of children.
import calls { Edit }
import unicode
import server/backend { Staff, Tx }
import server/private_rows { Private }
import ./access
import ./state { Child, ChildName, Place, State }

// Returns the child's id.
export mutation add(staff: Staff, edit db: State, edit tx: Tx, name: ChildName) -> Text {
  term = db.latest_term()
  if not db.is_open(term) { fail calls.invalid("Start a term before you add children.") }

  id = tx.new_id()
  save_name(staff, edit db, id, name)
  db.places.insert((term, id), Place {})
  id
}

export mutation rename(
  staff: Staff,
  edit db: State,
  id: Text,
  change: Edit<ChildName>,
) -> ChildName {
  name = change.over(access.child_name(db, access.teachers_reader(staff, id)))
  save_name(staff, edit db, id, name)
  name
}

// A child who was entered twice would have two shares, and two with one name would be mixed up.
fn save_name(staff: Staff, edit db: State, id: Str, name: ChildName) {
  for other_id in db.children.all().keys() {
    other = access.child_name(db, access.teachers_reader(staff, other_id))
    if other_id != id and unicode.name_key(other) == unicode.name_key(name) {
      reason = "{other} is already listed. For another child, add a last name or an initial."
      fail calls.invalid(reason, field: "name")
    }
  }

  db.children.put(id, Private(id, Child { name }))
}
