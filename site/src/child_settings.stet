// What a teacher can change about a child, beside the child's record.
import editing { Draft }
import ../../src/children
import ../../src/records { Record }
import ./layout { Field }
import ./parent_links { ParentLinks }

pub view ChildSettings(record: Record) {
  var is_renaming = false

  <ParentLinks child_id={record.child_id} child_name={record.name}/>
  if @is_renaming {
    <RenameForm record={record} on.close={@is_renaming = false}/>
  } else {
    <div class="row"><button class="small" on.click={@is_renaming = true}>"Rename"</button></div>
  }
}

view RenameForm(record: Record, on.close) {
  var draft = Draft.of(record.name)

  <form
    class="card"
    edits={edit @draft}
    key={record.child_id}
    on.submit={
      await Server.children.rename(record.child_id, form)
      on.close()
    }
  >
    <Field label="Child's name" value={edit @draft} required autofocus/>
    <footer>
      <button type="button" on.click={on.close()}>"Cancel"</button>
      <button class="primary">"Save"</button>
    </footer>
  </form>
}
