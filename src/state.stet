// What the server saves, and how to look it up. Every change to it has to pass rule_list.stet.
import time
import server/members
import server/private_rows { Private }
import server/saved_state
import server/store
import ../share/term_plan { Picture, Share }
import ./facts
import ./reference
import ./roles { Role }
import ./rules
import ./shares { Standing }

part rule_list

// A form shows the message that follows each `where`.
pub type UserName = Text
  where not it.is_blank() and it.char_count() <= 100, "Enter a name of up to 100 characters."

pub type ChildName = Text
  where not it.is_blank() and it.char_count() <= 60, "Enter a name of up to 60 characters."

pub type TermName = Text
  where not it.is_blank() and it.char_count() <= 60, "Name the term, in up to 60 characters."

pub type Reference = Text
  where not it.is_blank() and it.char_count() <= 60, "Enter a reference of up to 60 characters."

pub type Words = Text
  where not it.is_blank() and it.char_count() <= 2_000,
    "Enter the words, in up to 2,000 characters."

pub type Tip = Text where it.char_count() <= 300, "Keep this to 300 characters."

// `last_day` only warns the teacher of who may not finish. The term stays open after it.
pub data Term {
  name: TermName,
  share: Share,
  picture: Picture,
  is_finished: Bool = false,
  last_day: time.Date? = none,
}

pub data Verse { reference: Reference, words: Words, sunday: time.Date }
pub data VerseIndexes { reference: store.Index<(Int, Text)> }

// A rule keeps each reference from being listed twice. With a unique index, the server wouldn't
// start on two saved verses that an earlier release's `reference.key` told apart.
pub VerseIndexes is store.Indexes<(Int, Text), Verse> {
  fn add_keys(edit self, key: (Int, Text), verse: Verse) {
    @reference.add((key.0, reference.key(verse.reference)))
  }
}

pub data Child { name: ChildName }

// A child's place in one term's class, for which a share of its window is kept. `own_share` stays
// as a teacher set it, even while the term's share is smaller.
pub data Place { has_left: Bool = false, own_share: Share? = none }

// Says that an account is a child's parent.
pub data Link {}
pub data LinkIndexes { child: store.Index<Text> }

pub LinkIndexes is store.Indexes<(Text, Text), Link> {
  fn add_keys(edit self, key: (Text, Text), _link: Link) { @child.add(key.1) }
}

// A term, a child and a verse. A table with this key has room for only one row about each verse for
// each child, which is why a verse can't count twice.
pub type VerseKey = (Int, Text, Text)

// A parent says that the child has practiced the verse at home.
pub data Report { at: Moment }

// The last time that a teacher heard the child try the verse, and asked for more practice.
pub data Attempt { at: Moment, tip: Tip }

// A teacher heard the child say the verse. A later one's `serial` sorts after an earlier one's,
// whatever the clock does. Those that the first release saved have none.
pub data Confirmation { at: Moment, serial: Text = "" }
pub data ConfirmationIndexes { verse: store.Index<(Int, Text)> }

pub ConfirmationIndexes is store.Indexes<VerseKey, Private<Confirmation>> {
  fn add_keys(edit self, key: VerseKey, _row: Private<Confirmation>) { @verse.add((key.0, key.2)) }
}

// Each Private row belongs to the child that it's about.
pub type State {
  pub names: store.Table<Text, UserName> = store.Table(),  // by account id
  pub terms: store.Table<Int, Term> = store.Table(),       // by number, counting from 1

  // By term and id.
  pub verses: store.Table<(Int, Text), Verse, store.InMemory, VerseIndexes> = store.Table(),

  pub children: store.Table<Text, Private<Child>> = store.Table(),  // by id
  pub places: store.Table<(Int, Text), Place> = store.Table(),      // by term and child

  // By account and child.
  pub parents: store.Table<(Text, Text), Link, store.InMemory, LinkIndexes> = store.Table(),

  pub reports: store.Table<VerseKey, Private<Report>> = store.Table(),
  pub attempts: store.Table<VerseKey, Private<Attempt>> = store.Table(),
  pub confirmations: store.Table<VerseKey, Private<Confirmation>, store.InMemory, ConfirmationIndexes> =
    store.Table(),
}

pub State is store.Tables

// The number of the latest term, or 0 before the first.
pub fn State.latest_term(self) -> Int {
  claim result == @terms.entries().size

  @terms.size()
}

pub fn State.is_open(self, term: Int) -> Bool {
  claim result == (@terms.row(term) is some(saved) and not saved.is_finished)

  @terms.get(term)?.is_finished == false
}

pub fn State.is_in_class(self, term: Int, child_id: Str) -> Bool {
  claim result == (@places.row((term, child_id)) is some(place) and not place.has_left)

  @places.get((term, child_id))?.has_left == false
}

pub fn State.own_share(self, term: Int, child_id: Str) -> Share? {
  claim result == facts.own_share(self, term, child_id)

  @places.get((term, child_id))?.own_share
}

pub fn State.standing(self, term: Int, child_id: Str) -> Standing {
  claim result.confirmed == facts.verses_said(self, term, child_id)
  claim result.has_left == not facts.is_in_class(self, term, child_id)
  claim result.own_share == facts.own_share(self, term, child_id)

  Standing {
    confirmed: @confirmations.count_under((term, child_id)),
    has_left: not @is_in_class(term, child_id),
    own_share: @own_share(term, child_id),
  }
}

pub fn State.times_confirmed(self, term: Int, verse_id: Str) -> Int {
  @confirmations.count_by(it => it.verse, (term, verse_id))
}

// A twin is a second listing of the same reference, which only an earlier release could save.
pub fn State.has_said_twin(self, key: VerseKey) -> Bool {
  claim result == facts.has_said_twin(self, key)

  verse = @verses.get((key.0, key.2)) else return false
  listings = @verses.all_with_key(it => it.reference, (key.0, reference.key(verse.reference)))
  listings.keys().any(((_, id)) => id != key.2 and @confirmations.has((key.0, key.1, id)))
}

pub fn State.is_parent(self, user_id: Str) -> Bool { @parents.count_under(user_id) > 0 }

pub fn State.is_parent_of(self, user_id: Str, child_id: Str) -> Bool {
  claim result == (@parents.row((user_id, child_id)) is not none)

  @parents.has((user_id, child_id))
}

// Removes those of one term's rows that `is_unwanted` picks.
pub fn remove_rows<T: Copy + Owned + Equal>(
  edit rows: store.Table<VerseKey, Private<T>>,
  term: Int,
  is_unwanted: pure fn(VerseKey) -> Bool,
) {
  claim every key: VerseKey {
    if key.0 == term and is_unwanted(key) {
      rows.row(key) is none
    } else {
      identical(rows.row(key), (old rows).row(key))
    }
  }

  unwanted = rows.all().under(term).keys().filter(is_unwanted)
  for done, next in unwanted {
    invariant every key: VerseKey {
      identical(rows.row(key), if unwanted[..done].has(key) { none } else { (old rows).row(key) })
    }

    rows.remove(next)
  }
}

pub const database = saved_state.Database<State>.new()

// Users sign in with an email address that they've shown is theirs. Their session is in a cookie.
pub const store_options: saved_state.Options = saved_state.Options {
  members: members.Options {
    token_transport: :cookie,
    names: :confirmed_emails,
    top_role: Role.admin.rank(),  // so that an admin who leaves can be removed by another
  },
}
