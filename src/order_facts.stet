// Why sorting a child's confirmations by rank agrees with facts.said_earlier. confirmations.stet
// uses this.
import ./confirmations { Rank }
import ./facts
import ./state { State }

// In a list of all that a child has said, in order, each verse's position is how many came before
// it.
pub proof fn counts_earlier(db: State, term: Int, child_id: Text, said: [Rank]) {
  require said.strictly_sorted((a, b) => a < b)
  require every it in said {
    it.child_id == child_id
      and facts.confirmation(db, (term, child_id, it.verse_id)) is some(saved)
      and (it.serial, it.at) == (saved.serial, saved.at)
  }

  require every id: Text {
    db.confirmations.row((term, child_id, id)) is none or said.any(it => it.verse_id == id)
  }

  claim every position in 0..said.size {
    facts.said_earlier(db, (term, child_id, said[position].verse_id)).size == position
  }

  ids = said.map(it => it.verse_id)
  prove every position in 0..said.size {
    facts.said_earlier(db, (term, child_id, said[position].verse_id)).size == position
  } by {
    counts_earlier_at(db, term, child_id, ids, position)
  }
}

proof fn counts_earlier_at(db: State, term: Int, child_id: Text, ids: [Text], position: Int) {
  require 0 <= position < ids.size
  require every id: Text {
    ids.has(id) == (db.confirmations.row((term, child_id, id)) is not none)
  }

  require ids.strictly_sorted(
    (a, b) => facts.comes_before(db, (term, child_id, a), (term, child_id, b))
  )
  claim facts.said_earlier(db, (term, child_id, ids[position])).size == position

  earlier = facts.said_earlier(db, (term, child_id, ids[position]))
  listed = ids[..position].map(id => (term, child_id, id))
  prove earlier.all_distinct(key => key)
  prove listed.all_distinct(key => key)
  prove every key in listed { earlier.has(key) }
  prove every key in earlier { listed.has(key) }
  pigeonhole(listed, key => key, earlier)
  pigeonhole(earlier, key => key, listed)
}
