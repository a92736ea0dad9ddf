// What a teacher can change about a child, beside the child's record.
import editing { Draft }
import router
import widgets/dialog
import ../../src/children { Enrollment }
import ../../src/records { Record }
import ./layout { Field }
import ./parent_links { ParentLinks }
import ./share_card { ShareCard }

pub view ChildSettings(record: Record) {
  live enrollment = Server.children.enrollment(record.child_id)
  var is_renaming = false

  if not record.term.is_finished and @enrollment is some(enrollment) {
    <ShareCard record={record} own_share={enrollment.own_share} key={record.term.number}/>
  }
  <ParentLinks child_id={record.child_id} child_name={record.name}/>
  if @is_renaming {
    <RenameForm record={record} on.close={@is_renaming = false}/>
  } else {
    <div class="row">
      <button class="small" on.click={@is_renaming = true}>"Rename"</button>
      <PlaceButtons id={record.child_id} name={record.name} enrollment={@enrollment}/>
    </div>
  }
}

view PlaceButtons(id: Text, name: Text, enrollment: Enrollment?) {
  fn mark_as_left() {
    detail = "The panes that they've filled stay lit. The rest come out of the window, so that the class can still finish it."
    if await dialog.confirm(
      "Has {name} left the class?",
      detail: detail,
      accept: "Yes, they've left",
    ) {
      await Server.children.set_in_class(id, false)
    }
  }

  fn delete() {
    detail = "This is for a child who was entered by mistake, and can't be undone."
    if await dialog.confirm(
      "Delete this record?",
      detail: detail,
      accept: "Delete {name}",
      is_destructive: true,
    ) {
      await Server.children.delete(id)
      router.replace("/class")
    }
  }

  if enrollment?.is_in_class == true {
    <button class="small" on.click={await mark_as_left()}>"Mark as left"</button>
  } else if enrollment?.is_in_class == false {
    <button class="small" on.click={await Server.children.set_in_class(id, true)}>
      "Bring back to the class"
    </button>
  }
  if enrollment?.may_delete == true {
    <button class="small" on.click={await delete()}>"Delete"</button>
  }
}

view RenameForm(record: Record, on.close) {
  var draft = Draft.of(record.name)

  <form
    class="card"
    edits={edit @draft}
    key={record.child_id}
    on.submit={
      await Server.children.rename(record.child_id, form)
      on.close()
    }
  >
    <Field label="Child's name" value={edit @draft} required autofocus/>
    <footer>
      <button type="button" on.click={on.close()}>"Cancel"</button>
      <button class="primary">"Save"</button>
    </footer>
  </form>
}
