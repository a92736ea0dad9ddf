// The forms for a term's name, its share of panes and its picture.
import editing { Draft }
import ../../share/term_plan { Picture }
import ../../src/terms { Plan }
import ./layout { Field }

pub view NewTermForm() {
  var draft = Draft<Plan>.blank()

  <form class="card" edits={edit @draft} key={1} on.submit={await Server.terms.start(form)}>
    <PlanFields plan={edit @draft}/>
    <footer><button class="primary">"Start the term"</button></footer>
  </form>
}

view PlanFields(edit plan: Draft<Plan>) {
  <div class="columns">
    <Field label="Name of the term" value={edit @plan.name} placeholder="Spring term" required/>
    <Field
      label="Panes for each child"
      hint="Choose a number that every child can reach. Each verse after that earns a private star."
      type="number"
      value={edit @plan.share}
      required
    />
  </div>
  <fieldset class="pictures">
    <legend>"Picture"</legend>
    for picture in Picture.all {
      <label>
        <input type="radio" name="picture" value={picture} checked={edit @plan.picture}/>
        {picture.title}
      </label>
    }
  </fieldset>
}
