// Who is whose parent. A teacher's link is the only thing that opens a child's record to a family.
import calls
import server/backend { After, Staff, Tx }
import server/members { Member }
import server/password_reset
import ./access
import ./account { UserName }
import ./account_mail
import ./roles { Role }
import ./state { database, Link, State }

pub data Parent { key id: Text, name: Text, email: Text, is_invited: Bool, is_disabled: Bool }

fn shown(db: State, member: Member) -> Parent {
  name = account.name_of(db, member.id)
  Parent {
    id: member.id,
    name,
    email: member.name,
    is_invited: member.invited,
    is_disabled: member.disabled,
  }
}

pub fn ids_for(db: State, child_id: Str) -> List<Text> {
  claim every id: Text {
    result.has(id) == (db.parents.row((id, child_id)) is not none)
  }

  db.parents.all_with_key(it => it.child, child_id).keys().map(key => key.0)
}

export query of_child(_: Staff, child_id: Text) -> List<Parent> {
  db = database.state()
  ids_for(db, child_id).filter_map(id => database.members().get(id)).map(it => shown(db, it))
}

// Those who have an account, but can't see anything until they're linked to a child.
export query newcomers(_: Staff) -> List<Parent> {
  db = database.state()
  waiting = database.members().list().items.filter(member => {
    member.role < Role.teacher.rank() and not member.disabled and not db.is_parent(member.id)
  })

  waiting.map(member => shown(db, member))
}

// Links an account, and mails a new invitation to just those whom `invite` would.
export mutation link(_: Staff, child_id: Text, parent_id: Text) -> After<Linking, ()> {
  After(Linking { child_id, parent_id, can_mail: account_mail.can_send() })
}

data Linking { child_id: Text, parent_id: Text, can_mail: Bool }

Linking is backend.Change {
  fn save(self, staff: Staff, edit db: State, edit tx: Tx) {
    claim if succeeds { sets_link(old db, db, (@parent_id, @child_id), Link {}) }
    claim if succeeds { tx.members.get(@parent_id)?.disabled == false }

    access.check_child_exists(db, staff, @child_id)
    if tx.members.get(@parent_id) is some(known) and needs_new_invitation(known) {
      if not @can_mail { fail account_mail.cannot_send() }
      _ = password_reset.invite(edit tx, known.name, members.as_staff(staff), database)
    }

    add_link(edit db, tx, @parent_id, @child_id)
  }
}

// An invitation to teach is an admin's to send, so that's left as it is.
fn needs_new_invitation(member: Member) -> Bool {
  member.invited and not member.disabled and member.role < Role.teacher.rank()
}

fn add_link(edit db: State, tx: Tx, parent_id: Str, child_id: Str) {
  parent = tx.members.get(parent_id) else fail calls.not_found("That account has been removed.")
  if parent.disabled {
    fail calls.invalid("That account is disabled. It has to be enabled on the People screen first.")
  }

  db.parents.put((parent_id, child_id), Link {})
}

export mutation unlink(_: Staff, edit db: State, child_id: Text, parent_id: Text) {
  claim succeeds and sets_link(old db, db, (parent_id, child_id), none)

  db.parents.remove((parent_id, child_id))
}

spec fn sets_link(before: State, after: State, key: (Text, Text), saved: Link?) -> Bool {
  after.parents.row(key) == saved
    and after.parents.differs_only_at(before.parents, key)
    and identical(after, State { ..before, parents: after.parents })
}

// Links whoever has this address, and mails them an invitation if they have no account or have yet
// to accept as a parent. A disabled account is refused.
export mutation invite(
  _: Staff,
  child_id: Text,
  name: UserName,
  email: Text,
) -> After<Invitation, ()> {
  account_mail.check_can_send()
  After(Invitation { child_id, name, email })
}

data Invitation { child_id: Text, name: UserName, email: Text }

Invitation is backend.Change {
  fn save(self, staff: Staff, edit db: State, edit tx: Tx) {
    // It opens no other child's record, and closes none.
    claim every key: (Text, Text) {
      db.parents.row(key) == (old db).parents.row(key)
        or (key.1 == @child_id and db.parents.row(key) is not none)
    }

    claim identical(db, State { ..old db, names: db.names, parents: db.parents })

    access.check_child_exists(db, staff, @child_id)
    if tx.members.by_name(@email) is some(known) and not needs_new_invitation(known) {
      add_link(edit db, tx, known.id, @child_id)
      return
    }

    invited = password_reset.invite(edit tx, @email, members.as_staff(staff), database)
    db.names.put(invited.id, @name)
    add_link(edit db, tx, invited.id, @child_id)
  }
}
