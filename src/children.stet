// How a teacher keeps the list of children.
import calls { Edit }
import server/backend { Staff, Tx }
import server/private_rows { Private }
import ../share/term_plan { Share }
import ./access
import ./facts
import ./parents
import ./shares
import ./spelling
import ./state { Child, ChildName, Place, State, VerseKey }
import ./terms

// Returns the child's id. Without a `share`, they follow the term's.
export mutation add(
  staff: Staff,
  edit db: State,
  edit tx: Tx,
  name: ChildName,
  share: Int? = none,
) -> Text {
  spec latest = old db.latest_term()
  claim if succeeds {
    db.is_in_class(latest, result) and db.places.differs_only_at(old db.places, (latest, result))
  }

  claim if succeeds {
    db.children.differs_only_at(old db.children, result)
      and identical(db, State { ..old db, children: db.children, places: db.places })
  }

  claim if succeeds {
    facts.own_share(db, latest, result) == share and is_allowed_share(old db, latest, result, share)
  }

  term = open_term(db)
  id = tx.new_id()
  save_name(staff, edit db, id, name)
  db.places.insert((term, id), Place { own_share: checked_share(db, term, id, share) })
  id
}

export mutation rename(
  staff: Staff,
  edit db: State,
  id: Text,
  change: Edit<ChildName>,
) -> ChildName {
  claim if succeeds {
    db.children.differs_only_at(old db.children, id)
      and identical(db, State { ..old db, children: db.children })
  }

  name = change.over(access.child_name(db, access.teachers_reader(staff, id)))
  save_name(staff, edit db, id, name)
  name
}

// What a teacher can do about a child's place. `is_in_class` is none between terms.
pub data Enrollment { is_in_class: Bool?, own_share: Share?, may_delete: Bool }

export query enrollment(staff: Staff, db: State, id: Text) -> Enrollment {
  access.check_child_exists(db, staff, id)
  term = db.latest_term()
  Enrollment {
    is_in_class: if db.is_open(term) { db.is_in_class(term, id) } else { none },
    own_share: db.own_share(term, id),
    may_delete: is_in_no_window(db, id),
  }
}

// The panes that a child has filled stay lit when they leave, and the rest come out of the window.
export mutation set_in_class(staff: Staff, edit db: State, id: Text, is_in_class: Bool) {
  spec latest = old db.latest_term()
  claim succeeds == old (db.children.has(id) and db.is_open(latest))
  claim if succeeds { db.is_in_class(latest, id) == is_in_class }
  claim every key: (Int, Text) {
    key == (latest, id) or db.places.row(key) == (old db).places.row(key)
  }

  claim identical(db, State { ..old db, places: db.places })

  // Neither leaving nor coming back changes their share, or turns a star into a pane.
  claim facts.own_share(db, latest, id) == facts.own_share(old db, latest, id)
  claim facts.panes(db, latest, id) == facts.panes(old db, latest, id)

  access.check_child_exists(db, staff, id)
  term = open_term(db)
  if is_in_class != db.is_in_class(term, id) {
    place = db.places.get((term, id)) else Place {}
    db.places.put((term, id), Place { ..place, has_left: not is_in_class })
  }
}

// Gives the child a share of their own, or with none has them follow the term's. It takes the term,
// so that a form which was opened in one can't set a share in the next.
export mutation set_share(
  staff: Staff,
  edit db: State,
  term: Int,
  id: Text,
  change: Edit<Int?>,
) -> Int? {
  claim if succeeds {
    (old db).is_open(term)
      and facts.is_in_class(old db, term, id)
      and is_allowed_share(old db, term, id, result)
  }

  claim if succeeds {
    facts.own_share(db, term, id) == result
      and facts.is_in_class(db, term, id)
      and db.places.differs_only_at(old db.places, (term, id))
      and identical(db, State { ..old db, places: db.places })
  }

  // No pane goes out, in any term's window.
  claim every number: Int { facts.lit(db, number) >= facts.lit(old db, number) }

  access.check_child_exists(db, staff, id)
  _ = terms.open(db, term)
  if not db.is_in_class(term, id) { fail calls.invalid("That child has left the class.") }
  wanted = change.over(db.own_share(term, id))
  db.places.put((term, id), Place { own_share: checked_share(db, term, id, wanted) })
  wanted
}

// `wanted` isn't a Share yet, since that type's refusal would offer more panes than the term does.
fn checked_share(db: State, term: Int, id: Str, wanted: Int?) -> Share? {
  claim succeeds == (db.is_open(term) and is_allowed_share(db, term, id, wanted))
  claim if succeeds { result == wanted }

  most = terms.open(db, term).share
  share = try wanted
  filled = shares.tally(db.standing(term, id), most).panes
  if filled > 0 and share < filled {
    panes = filled.with_noun("pane", "panes")
    fail calls.invalid(
      "This child has already filled {panes}, so their share can't be less than {filled}.",
      field: "share",
    )
  }

  if share < 1 or share > most {
    fail calls.invalid("A share is from 1 up to the term's, which is {most}.", field: "share")
  }

  share
}

spec fn is_allowed_share(db: State, term: Int, id: Str, wanted: Int?) -> Bool {
  share = wanted else return true
  1 <= share <= facts.term_share(db, term) and share >= facts.panes(db, term, id)
}

// For a child who was entered by mistake.
export mutation delete(staff: Staff, edit db: State, id: Text) {
  spec latest = old db.latest_term()

  claim succeeds
    == old (db.children.has(id) and db.is_open(latest) and not facts.is_part_of_a_window(db, id))
  claim if succeeds and facts.is_valid(old db) { facts.is_forgotten(db, id) }

  // It takes the child, their place, their reports, their tries and their links, and nothing else.
  claim if succeeds {
    db.children.row(id) is none
      and db.children.differs_only_at(old db.children, id)
      and db.places.row((latest, id)) is none
      and db.places.differs_only_at(old db.places, (latest, id))
      and identical(db.names, old db.names)
      and identical(db.terms, old db.terms)
      and identical(db.verses, old db.verses)
      and identical(db.confirmations, old db.confirmations)
  }

  claim if succeeds {
    every key: VerseKey {
      if key.0 == latest and key.1 == id {
        db.reports.row(key) is none and db.attempts.row(key) is none
      } else {
        identical(db.reports.row(key), (old db).reports.row(key))
          and identical(db.attempts.row(key), (old db).attempts.row(key))
      }
    }
  }

  claim if succeeds {
    every key: (Text, Text) {
      db.parents.row(key) == if key.1 == id { none } else { (old db).parents.row(key) }
    }
  }

  access.check_child_exists(db, staff, id)
  term = open_term(db)
  if not is_in_no_window(db, id) {
    fail calls.invalid("This child is already part of a window. Mark them as having left instead.")
  }

  db.children.remove(id)
  db.places.remove((term, id))
  state.remove_rows(edit db.reports, term, key => key.1 == id)
  state.remove_rows(edit db.attempts, term, key => key.1 == id)
  parent_ids = parents.ids_for(db, id)
  for done, parent_id in parent_ids {
    invariant every key: (Text, Text) {
      is_done = key.1 == id and parent_ids[..done].has(key.0)
      db.parents.row(key) == if is_done { none } else { (old db).parents.row(key) }
    }

    db.parents.remove((parent_id, id))
  }
}

fn is_in_no_window(db: State, id: Str) -> Bool {
  claim result == not facts.is_part_of_a_window(db, id)

  db.standing(db.latest_term(), id).confirmed == 0
    and terms.attended_by(db, id).all(term => not term.is_finished)
}

fn open_term(db: State) -> Int {
  term = db.latest_term()
  if not db.is_open(term) {
    fail calls.invalid("Start a term before you change the class.")
  }

  term
}

// A child who was entered twice would have two shares, and two with one name would be mixed up.
fn save_name(staff: Staff, edit db: State, id: Str, name: ChildName) {
  for other_id in db.children.all().keys() {
    other = access.child_name(db, access.teachers_reader(staff, other_id))
    if other_id != id and spelling.key(other) == spelling.key(name) {
      reason = "{other} is already listed. For another child, add a last name or an initial."
      fail calls.invalid(reason, field: "name")
    }
  }

  db.children.put(id, Private(id, Child { name }))
}
