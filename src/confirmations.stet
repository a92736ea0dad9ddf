// The order of the confirmations, and which of them fill a pane. A child's record and the large
// window both go by this.
import server/private_rows { Reader }
import ../share/term_plan { Share }
import ./access
import ./facts
import ./order_facts
import ./state { Confirmation, State, VerseKey }

// Confirmations sort by these fields in turn, which puts them in the order that they were saved.
// Those that have no serial come first, by their times.
pub data Rank { serial: Text, at: Moment, child_id: Text, verse_id: Text }

pub Rank is Ordered

pub fn rank(key: VerseKey, said: Confirmation) -> Rank {
  Rank { serial: said.serial, at: said.at, child_id: key.1, verse_id: key.2 }
}

// The ids of the verses that fill a child's panes. They're the first that the child said, wherever
// those come in the term's list.
pub fn panes(db: State, reader: Reader, term: Int, term_share: Share) -> Set<Text> {
  proved require term_share == facts.term_share(db, term)
  claim result.size == facts.panes(db, term, reader.owner)
  claim every id: Text {
    key = (term, reader.owner, id)
    result.has(id) == (db.confirmations.row(key) is not none and facts.fills_pane(db, key))
  }

  share = db.standing(term, reader.owner).share(term_share)
  said = said_in_order(db, reader, term)
  Set.of(said[..min(share, said.size)])
}

fn said_in_order(db: State, reader: Reader, term: Int) -> List<Text> {
  claim result.size == facts.verses_said(db, term, reader.owner) and result.all_distinct(id => id)
  claim every id: Text {
    result.has(id) == (db.confirmations.row((term, reader.owner, id)) is not none)
  }

  claim every i in 0..result.size {
    facts.said_earlier(db, (term, reader.owner, result[i])).size == i
  }

  said = db.confirmations.all().under((term, reader.owner)).to_list()
  prove said.all_distinct(row => row.0.2)
  in_order = said.map(((key, row)) => rank(key, access.opened(reader, row))).sorted()
  proof order_facts.counts_earlier(db, term, reader.owner, in_order)
  in_order.map(it => it.verse_id)
}
