// The teacher's view of the whole class in the latest term.
import fields
import server/backend { Staff }
import ./access
import ./account
import ./parents
import ./state { State }

pub data Pupil { key id: Text, name: Text, is_in_class: Bool, parents: List<Text> }

pub Pupil is fields.Fields

export query everyone(staff: Staff, db: State) -> List<Pupil> {
  db.children.all().keys().map(id => pupil(staff, db, id))
}

fn pupil(staff: Staff, db: State, id: Str) -> Pupil {
  reader = access.teachers_reader(staff, id)
  Pupil {
    id,
    name: access.child_name(db, reader),
    is_in_class: db.is_in_class(db.latest_term(), id),
    parents: parents.ids_for(db, id).map(parent_id => account.name_of(db, parent_id)),
  }
}
