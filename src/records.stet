// A child's record, which only their own parents and the teachers can open.
import server/backend { User }
import ./access
import ./state { ChildName, State }

pub data Record { key child_id: Text, name: ChildName }

export query of_child(user: User, db: State, child_id: Text) -> Record {
  reader = access.reader_for(db, user, child_id)
  Record { child_id, name: access.child_name(db, reader) }
}

// The records of the user's own children.
export query mine(user: User, db: State) -> List<Record> {
  access.own_children(db, user).map(child_id => of_child(user, db, child_id))
}
