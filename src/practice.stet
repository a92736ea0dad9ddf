// A parent's report that a verse was practiced at home. It asks the teacher to listen, and fills
// nothing by itself.
import calls { Seen }
import server/backend { Tx, User }
import server/private_rows { Private }
import ./access
import ./hearing
import ./state { Report, State }
import ./verses { Verse }

// If both parents report a verse, the first report stands.
export mutation report(
  user: User,
  edit db: State,
  edit tx: Tx,
  child_id: Text,
  verse: Seen<Verse>,
) {
  access.check_own_child(db, user, child_id)
  key = hearing.still_to_learn(db, child_id, verse)
  if not db.reports.has(key) {
    db.reports.insert(key, Private(child_id, Report { at: tx.now }))
  }
}

export mutation withdraw(user: User, edit db: State, child_id: Text, verse: Seen<Verse>) {
  access.check_own_child(db, user, child_id)
  db.reports.remove(hearing.still_to_learn(db, child_id, verse))
}
