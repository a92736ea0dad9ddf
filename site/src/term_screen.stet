// Where a teacher plans the term.
import locale
import widgets/dialog
import ../../src/terms { Term }
import ../../src/verses { Verse }
import ./layout { Shell }
import ./term_forms { NewTermForm, TermEditor }
import ./verse_list { VerseList }

view TermScreen() at "/term" in Shell {
  live latest = await Server.terms.latest()
  live listed = await Server.verses.list()

  <title>"Term"</title>
  match @latest {
    some(term) if not term.is_finished => <OpenTerm term={term} listed={@listed} key={term.number}/>
    some(term) => <BetweenTerms finished={term}/>
    none => <FirstTerm/>
  }
}

view FirstTerm() {
  <hgroup>
    <h1>"Start your first term"</h1>
    <p>"Each term has its own verses and its own window. You can change all of this later."</p>
  </hgroup>
  <NewTermForm/>
}

view BetweenTerms(finished: Term) {
  <header>
    <hgroup>
      <h1>"Start the next term"</h1>
      <p>"{finished.plan.name} has finished. The same children will begin a new window."</p>
    </hgroup>
    <button on.click={await Server.terms.reopen(finished.number)}>
      "Reopen {finished.plan.name}"
    </button>
  </header>
  <NewTermForm/>
}

view OpenTerm(term: Term, listed: List<Verse>) {
  var is_editing = false

  fn finish() {
    detail = "Its window is kept as it is now, and no more verses can be reported or confirmed."
    if await dialog.confirm("Finish {term.plan.name}?", detail: detail, accept: "Finish it") {
      await Server.terms.finish(term.number)
    }
  }

  <header>
    <hgroup>
      <h1>{term.plan.name}</h1>
      <p>
        "Each child may fill {term.plan.share.with_noun("pane", "panes")}, unless they have a share of their own."
      </p>
      if term.plan.last_day is some(day) { <p>"The last day is {locale.date(day, :full)}."</p> }
    </hgroup>
    <button on.click={@is_editing = true}>"Edit term"</button>
    <button on.click={await finish()}>"Finish term"</button>
  </header>
  <VerseList term={term} listed={listed}/>
  if @is_editing { <TermEditor term={term} on.close={@is_editing = false}/> }
}
