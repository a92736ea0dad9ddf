// Who is whose parent. A teacher's link is the only thing that opens a child's record to a family.
import calls { CallError }
import server/backend { After, Staff, Tx }
import server/members { Member }
import server/password_reset
import ./access
import ./account { UserName }
import ./account_mail
import ./roles { Role }
import ./state { database, Link, State }

pub data Parent { key id: Text, name: Text, email: Text, is_invited: Bool, is_disabled: Bool }

fn shown(db: State, member: Member) -> Parent {
  name = account.name_of(db, member.id)
  Parent {
    id: member.id,
    name,
    email: member.name,
    is_invited: member.invited,
    is_disabled: member.disabled,
  }
}

pub fn ids_for(db: State, child_id: Str) -> List<Text> {
  claim every id: Text {
    result.has(id) == (db.parents.row((id, child_id)) is not none)
  }

  db.parents.all_with_key(it => it.child, child_id).keys().map(key => key.0)
}

export query of_child(_: Staff, child_id: Text) -> List<Parent> {
  db = database.state()
  ids_for(db, child_id).filter_map(id => database.members().get(id)).map(it => shown(db, it))
}

// Those who have an account, but can't see anything until they're linked to a child.
export query newcomers(_: Staff) -> List<Parent> {
  db = database.state()
  waiting = database.members().list().items.filter(member => {
    member.role < Role.teacher.rank() and not member.disabled and not db.is_parent(member.id)
  })

  waiting.map(member => shown(db, member))
}

// `link` and `invite` are the two ways to add a parent, and they mail the same people. Checking the
// mail settings needs a port, which a transaction can't use. So each checks them and returns
// `After`, whose `save` is the transaction.
//
// `link` is for someone who has an account, and who seldom needs a mail. So while mail is down it
// holds the refusal back until the transaction shows whether they do.
export mutation link(_: Staff, child_id: Text, parent_id: Text) -> After<Linking, ()> {
  var linking = Linking { child_id, parent_id }
  account_mail.check_can_send() catch refusal { linking.mail_refusal = refusal }
  After(linking)
}

data Linking { child_id: Text, parent_id: Text, mail_refusal: CallError? = none }

Linking is backend.Change {
  fn save(self, staff: Staff, edit db: State, edit tx: Tx) {
    claim if succeeds { sets_link(old db, db, (@parent_id, @child_id), Link {}) }
    claim if succeeds { tx.members.get(@parent_id)?.disabled == false }

    access.check_child_exists(db, staff, @child_id)
    known = member_with(tx, @parent_id)
    _ = invite_if_owed(staff, edit tx, known.name, known, mail_refusal: @mail_refusal)
    add_link(edit db, tx, @parent_id, @child_id)
  }
}

// `invite` links whoever has this address, or a new account if nobody does. The teacher is asking
// for a mail, so while mail is down it's refused at once, whoever has the address.
export mutation invite(
  _: Staff,
  child_id: Text,
  name: UserName,
  email: Text,
) -> After<Invitation, ()> {
  account_mail.check_can_send()
  After(Invitation { child_id, name, email })
}

data Invitation { child_id: Text, name: UserName, email: Text }

Invitation is backend.Change {
  fn save(self, staff: Staff, edit db: State, edit tx: Tx) {
    // It opens no other child's record, and closes none.
    claim every key: (Text, Text) {
      db.parents.row(key) == (old db).parents.row(key)
        or (key.1 == @child_id and db.parents.row(key) is not none)
    }

    claim identical(db, State { ..old db, names: db.names, parents: db.parents })

    access.check_child_exists(db, staff, @child_id)
    (parent_id, is_mailed) = invite_if_owed(staff, edit tx, @email, tx.members.by_name(@email))
    if is_mailed { db.names.put(parent_id, @name) }
    add_link(edit db, tx, parent_id, @child_id)
  }
}

// Mails an invitation to someone who has no account, or has yet to accept as a parent. One to teach
// is an admin's to send, so that's left as it is. Returns their id, and whether they were mailed.
fn invite_if_owed(
  staff: Staff,
  edit tx: Tx,
  email: Str,
  known: Member?,
  mail_refusal: CallError? = none,
) -> (Text, Bool) {
  if known is some(member) {
    is_owed = member.invited and not member.disabled and member.role < Role.teacher.rank()
    if not is_owed { return (member.id, false) }
  }

  if mail_refusal is some(refusal) { fail refusal }
  (password_reset.invite(edit tx, email, members.as_staff(staff), database).id, true)
}

fn add_link(edit db: State, tx: Tx, parent_id: Str, child_id: Str) {
  if member_with(tx, parent_id).disabled {
    fail calls.invalid("That account is disabled. It has to be enabled on the People screen first.")
  }

  db.parents.put((parent_id, child_id), Link {})
}

fn member_with(tx: Tx, id: Str) -> Member {
  tx.members.get(id) else fail calls.not_found("That account has been removed.")
}

export mutation unlink(_: Staff, edit db: State, child_id: Text, parent_id: Text) {
  claim succeeds and sets_link(old db, db, (parent_id, child_id), none)

  db.parents.remove((parent_id, child_id))
}

spec fn sets_link(before: State, after: State, key: (Text, Text), saved: Link?) -> Bool {
  after.parents.row(key) == saved
    and after.parents.differs_only_at(before.parents, key)
    and identical(after, State { ..before, parents: after.parents })
}
