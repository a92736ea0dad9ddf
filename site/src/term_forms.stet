// The forms for a term's name, its share of panes, its last day and its picture.
import editing { Draft }
import widgets/dialog
import ../../share/term_plan { Picture }
import ../../src/terms { Plan, Term }
import ./glass/stained_glass { StainedGlass }
import ./layout { Field }

pub view NewTermForm() {
  var draft = Draft<Plan>.blank()

  <form class="card roomy" edits={edit @draft} key={1} on.submit={await Server.terms.start(form)}>
    <PlanFields plan={edit @draft}/>
    <footer><button class="primary">"Start the term"</button></footer>
  </form>
}

pub view TermEditor(term: Term, on.close) {
  var draft = Draft.of(term.plan)

  <dialog.AlertDialog class="roomy" aria-label="Edit term" on.close={on.close()}>
    <h2>"Edit term"</h2>
    <form
      edits={edit @draft}
      key={term.number}
      on.submit={
        await Server.terms.update(term.number, form)
        on.close()
      }
    >
      <PlanFields plan={edit @draft}/>
      <p class="muted">
        "Changing the number of panes redraws the window. More panes turn stars into panes, and fewer turn panes into stars. A child with a share of their own has the smaller of the two. No verse is lost."
      </p>
      <footer>
        <button type="button" on.click={on.close()}>"Cancel"</button>
        <button class="primary">"Save"</button>
      </footer>
    </form>
  </dialog.AlertDialog>
}

view PlanFields(edit plan: Draft<Plan>) {
  <div class="columns">
    <Field label="Name of the term" value={edit @plan.name} placeholder="Spring term" required/>
    <Field
      label="Panes for each child"
      hint="Any child can be given a smaller share of their own. Each verse past their share earns a private star."
      type="number"
      value={edit @plan.share}
      required
    />
    <Field
      label="Last day (optional)"
      hint="The Today screen then counts the Sundays left, and shows who may not finish."
      type="date"
      value={edit @plan.last_day}
    />
  </div>
  <fieldset class="pictures">
    <legend>"Picture"</legend>
    for picture in Picture.all {
      <label>
        <StainedGlass picture={picture} lit={1} unlit={0} label={picture.title}/>
        <input
          type="radio"
          aria-label={picture.title}
          name="picture"
          value={picture}
          checked={edit @plan.picture}
        />
        <span>{picture.title}</span>
      </label>
    }
  </fieldset>
}
