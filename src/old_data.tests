// The first release told references apart by an invisible character, so a term that it saved may
// list one verse twice. Today's server can't save such a term, so these scenes begin with it.
import calls { Seen }
import server/private_rows { Private }
import server/rules
import server/saved_state
import server/scenarios
import server/store
import ../share/term_plan { Picture, Share }
import ./account { signed_in }
import ./hearing
import ./helpers { confirming, editing, march, replanning, said_on, sharing }
import ./just_said
import ./main
import ./records
import ./roll
import ./shares { Glass, Tally }
import ./state { Child, Confirmation, TermName, Verse, VerseKey }
import ./terms
import ./verses { Details }
import ./windows

with scenarios

// A term and a place, as they were before last days and own shares.
data Term { name: TermName, share: Share, picture: Picture, is_finished: Bool = false }
data Place { has_left: Bool = false }

// Some of the server's tables, without its rules.
type OldState {
  terms: store.Table<Int, Term> = store.Table(),
  verses: store.Table<(Int, Text), Verse> = store.Table(),
  children: store.Table<Text, Private<Child>> = store.Table(),
  places: store.Table<(Int, Text), Place> = store.Table(),
  confirmations: store.Table<VerseKey, Private<Confirmation>> = store.Table(),
}

OldState is store.Tables

OldState is saved_state.Stored {
  fn rules(_before: OldState, _after: OldState, edit _tx: saved_state.Tx) {}
}

const old_database = saved_state.Database<OldState>.new()

// The share is one pane. Noah has both listings confirmed, and Eve has neither.
fn save_old_data() {
  with saved_state.Store = old_database.open() {
    old_database.change(rules.no_caller(), (db, _) => {
      db.terms.insert(1, Term { name: "Spring", share: 1, picture: :dove })
      john = Verse { reference: "John 11:35", words: "Jesus wept.", sunday: march(7) }
      db.verses.insert((1, "pasted"), Verse { ..john, reference: "John\u{200b} 11:35" })
      db.verses.insert((1, "typed"), john)
      for id in ["eve", "noah"] {
        db.children.insert(id, Private(id, Child { name: id }))
        db.places.insert((1, id), Place {})
      }

      for id in ["pasted", "typed"] {
        db.confirmations.insert((1, "noah", id), Private("noah", Confirmation { at: Clock.now() }))
      }
    })
  }
}

fn start_on_old_data() -> u8 {
  save_old_data() catch e { panic("the old data wasn't saved: {e}") }
  main.main()
}

fn play(scene: fn()) {
  settings: [Str] = ["ADMIN_EMAIL=admin@example.com", "ADMIN_PASSWORD=a-password"]
  scenarios.run(start_on_old_data, settings: settings, scene)
}

test "a child who has said a verse that's listed twice can't have it confirmed again" {
  play(() => {
    teacher = signed_in("admin")
    (listed, first) = (teacher.send(Server.verses.list()), each(0, 1))
    (said, twin) = (listed[first], listed[1 - first])
    _ = teacher.send(confirming("eve", said))
    expect teacher.send(confirming("eve", twin)) fails e
      and e.message == "{twin.details.reference} is listed twice, and has already been confirmed."

    teacher.send(Server.hearing.take_back("eve", Seen.of(said)))
    expect teacher.send(confirming("eve", twin)) is :pane
  })
}

test "a verse that had already counted twice keeps its pane and its star, and can be reworded" {
  play(() => {
    teacher = signed_in("admin")
    for verse in teacher.send(Server.verses.list()) {
      _ = teacher.send(editing(verse, Details { ..verse.details, words: "New words" }))
    }

    expect teacher.send(Server.records.of_child("noah")).tally
      == Tally { panes: 1, stars: 1, to_fill: 0 }
    expect teacher.send(Server.windows.all())[0].glass == Glass { lit: 1, unlit: 1 }
  })
}

test "an old term has no last day and no own shares, and can be given them" {
  play(() => {
    teacher = signed_in("admin")
    plan = terms.Plan { name: "Spring", share: 1 }
    expect teacher.send(Server.terms.latest())?.plan == plan
    expect teacher.send(Server.roll.everyone()).map(pupil => pupil.own_share) == [none, none]

    _ = teacher.send(sharing("noah", 1))
    _ = teacher.send(replanning(terms.Plan { ..plan, share: 3, last_day: march(28) }, was: plan))
    expect teacher.send(Server.windows.all())[0].glass == Glass { lit: 1, unlit: 3 }
  })
}

test "confirmations that have no serial count as said that day, and before any new one" {
  play(() => {
    teacher = signed_in("admin")

    // Noah's two were saved at the same moment, and just one of them fills a pane.
    expect teacher.send(said_on(1))?.count == 1

    verse = teacher.send(Server.verses.list())[each(0, 1)]
    scenarios.move_clock(-10m)
    _ = teacher.send(confirming("eve", verse))
    expect teacher.send(said_on(1))
      == just_said.Said { reference: verse.details.reference, words: "Jesus wept.", count: 2 }
  })
}
