// Where a teacher plans the term.
import ../../src/terms
import ./layout { Shell }
import ./term_forms { NewTermForm }

view TermScreen() at "/term" in Shell {
  live latest = await Server.terms.latest()

  <title>"Term"</title>
  if @latest is some(term) {
    <hgroup>
      <h1>{term.plan.name}</h1>
      <p>"Each child may fill {term.plan.share.with_noun("pane", "panes")}."</p>
    </hgroup>
  } else {
    <h1>"Start your first term"</h1>
    <NewTermForm/>
  }
}
