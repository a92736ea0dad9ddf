// The teacher's list of the term's verses, with the forms that add and correct them.
import calls
import editing { Draft }
import icons { Icon }
import time
import widgets/dialog
import ../../src/terms { Term }
import ../../src/verses { Details, Verse }
import ./calendar { Day }
import ./layout { Field }

pub view VerseList(term: Term, listed: List<Verse>) {
  live missing = term.plan.share - listed.size

  <div class="with-aside">
    <div class="stack">
      if @missing > 0 {
        <p class="alert warning">
          "List {@missing.with_noun("more verse", "more verses")}, so that every child can fill their panes."
        </p>
      }
      <ul class="verses">
        for verse in listed { <VerseRow verse={verse}/> }
      </ul>
    </div>
    <NewVerseForm term={term.number} sunday={next_free_sunday(listed, calendar.today)}/>
  </div>
}

fn next_free_sunday(listed: [Verse], today: time.Date) -> time.Date {
  calendar.sunday_on_or_after(listed.last()?.details.sunday.plus_days(1) else today)
}

view VerseRow(verse: Verse) {
  live reference = verse.details.reference
  live decision = calls.deciding_on(verse)
  var is_editing = false

  fn remove() {
    if await dialog.confirm("Remove {@reference}?", accept: "Remove it", is_destructive: true) {
      await Server.verses.remove(@decision.seen)
    }
  }

  <li class="verse" tabindex="-1">
    <header>
      <h3>{@reference}</h3>
      <Day day={verse.details.sunday}/>
      <button class="ghost icon end" aria-label="Edit {@reference}" on.click={@is_editing = true}>
        <Icon name={icons.pencil}/>
      </button>
      <button class="ghost icon" aria-label="Remove {@reference}" on.click={await remove()}>
        <Icon name={icons.trash}/>
      </button>
    </header>
    <blockquote>{verse.details.words}</blockquote>
    if @is_editing {
      <VerseEditor verse={verse} on.close={@is_editing = false}/>
    }
  </li>
}

view NewVerseForm(term: Int, sunday: time.Date) {
  // allow(unchecked-edit): This only suggests a date, and replaces nothing.
  <form
    class="card"
    on.submit={
      await Server.verses.add(term, form)
      form.reset()
    }
  >
    <h2>"Add a memory verse"</h2>
    <Field label="Reference" name="reference" placeholder="Psalm 23:1" autocomplete="off" required/>
    <div><label>"Words" <textarea name="words" rows="3" required></textarea></label></div>
    <Field label="Sunday" name="sunday" type="date" value={sunday} required/>
    <button class="primary">"Add verse"</button>
  </form>
}

view VerseEditor(verse: Verse, on.close) {
  var draft = Draft.of(verse.details)

  <dialog.AlertDialog aria-label="Edit verse" on.close={on.close()}>
    <h2>"Edit verse"</h2>
    <form
      edits={edit @draft}
      key={verse.id}
      on.submit={
        await Server.verses.update(verse.term, verse.id, form)
        on.close()
      }
    >
      <Field label="Reference" value={edit @draft.reference} required/>
      <div><label>"Words" <textarea value={edit @draft.words} required></textarea></label></div>
      <Field label="Sunday" type="date" value={edit @draft.sunday} required/>
      <footer>
        <button type="button" on.click={on.close()}>"Cancel"</button>
        <button class="primary">"Save"</button>
      </footer>
    </form>
  </dialog.AlertDialog>
}
