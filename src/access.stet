// Who may see and do what. Queries and mutations get their rows from these functions, and don't
// test the user themselves. An export that's only for teachers takes `Staff`.
import calls
import server/backend { Staff, User }
import server/private_rows { Private, Reader }
import ./facts
import ./roles { Role }
import ./state { ChildName, State }

pub fn is_teacher(user: User) -> Bool { user.role >= Role.teacher.rank() }

// Anyone can join, so an account alone doesn't make someone part of the class.
pub fn may_see_windows(db: State, user: User) -> Bool {
  claim result == facts.belongs_to_class(db, user)

  is_teacher(user) or db.is_parent(user.id)
}

// A child's rows are private, and only a Reader for that child opens them. A teacher may have any.
pub fn teachers_reader(_: Staff, child_id: Str) -> Reader { private_rows.read_as(child_id) }

// Another family's child gets the same answer as one who doesn't exist.
pub fn reader_for(db: State, user: User, child_id: Str) -> Reader {
  claim succeeds
    == (user.role >= Role.teacher.rank() or db.parents.row((user.id, child_id)) is not none)
  claim if succeeds { result.owner == child_id }

  if not is_teacher(user) and not db.is_parent_of(user.id, child_id) { fail no_such_child() }
  private_rows.read_as(child_id)
}

// Practice happens at home, so a teacher can't report it for someone else's child.
pub fn check_own_child(db: State, user: User, child_id: Str) {
  if db.is_parent_of(user.id, child_id) { return }
  if is_teacher(user) {
    fail calls.forbidden("Only a child's own parent can report practice.")
  }

  fail no_such_child()
}

pub fn own_children(db: State, user: User) -> List<Text> {
  claim every child_id: Text {
    result.has(child_id) == facts.is_parent_of(db, user, child_id)
  }

  db.parents.all().under(user.id).keys().map(key => key.1)
}

pub fn check_child_exists(db: State, _: Staff, child_id: Str) {
  if not db.children.has(child_id) { fail no_such_child() }
}

// Opens one of a child's rows.
pub fn opened<T: Copy + Owned>(reader: Reader, stored: Private<T>) -> T {
  stored.read(reader) else panic("a child's rows are saved under that child's id")
}

pub fn child_name(db: State, reader: Reader) -> ChildName {
  stored = db.children.get(reader.owner) else fail no_such_child()
  opened(reader, stored).name
}

fn no_such_child() -> calls.CallError { calls.not_found("We can't find that child's record.") }
