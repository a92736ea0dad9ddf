// A parent's report that a verse was practiced at home. It asks the teacher to listen, and fills
// nothing by itself.
import calls { Seen }
import server/backend { Tx, User }
import server/private_rows { Private }
import ./access
import ./facts
import ./hearing
import ./state { Report, State }
import ./verses { Verse }

// If both parents report a verse, the first report stands.
export mutation report(
  user: User,
  edit db: State,
  edit tx: Tx,
  child_id: Text,
  verse: Seen<Verse>,
) {
  spec row = hearing.key_for(child_id, verse)
  claim succeeds == may_report(old db, user, child_id, verse)
  claim if succeeds {
    if (old db).reports.row(row) is none {
      facts.report(db, row) == Report { at: tx.now }
        and db.reports.differs_only_at(old db.reports, row)
        and identical(db, State { ..old db, reports: db.reports })
    } else {
      identical(db, old db)
    }
  }

  access.check_own_child(db, user, child_id)
  key = hearing.still_to_learn(db, child_id, verse)
  if not db.reports.has(key) {
    db.reports.insert(key, Private(child_id, Report { at: tx.now }))
  }
}

export mutation withdraw(user: User, edit db: State, child_id: Text, verse: Seen<Verse>) {
  spec row = hearing.key_for(child_id, verse)
  claim succeeds == may_report(old db, user, child_id, verse)
  claim if succeeds {
    db.reports.row(row) is none
      and db.reports.differs_only_at(old db.reports, row)
      and identical(db, State { ..old db, reports: db.reports })
  }

  access.check_own_child(db, user, child_id)
  db.reports.remove(hearing.still_to_learn(db, child_id, verse))
}

spec fn may_report(db: State, user: User, child_id: Str, verse: Seen<Verse>) -> Bool {
  facts.is_parent_of(db, user, child_id) and hearing.is_still_to_learn(db, child_id, verse)
}
