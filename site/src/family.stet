// A parent's own children, beside the window.
import widgets/tabs
import ../../src/records { Record }
import ./record { RecordView }

pub view Family(records: List<Record>) {
  var chosen_id = ""

  record = records.first_where(it => it.child_id == @chosen_id) else records.first() else return

  if records.size > 1 {
    <tabs.Tabs
      id="children"
      aria-label="Your children"
      items={records.map(it => (it.child_id, it.name))}
      selected={(record.child_id, record.name)}
      on.select={@chosen_id = value.0}
    >
      view label(child) { {child.1} }
    </tabs.Tabs>
    <tabs.Panel id="children"><OwnChild record={record} key={record.child_id}/></tabs.Panel>
  } else {
    <OwnChild record={record} key={record.child_id}/>
  }
}

view OwnChild(record: Record) {
  <div class="stack">
    <h1>"{record.name}'s verses"</h1>
    <RecordView record={record} setting={:home}/>
    if record.terms.size > 1 { <a href="/children/{record.child_id}">"Earlier terms"</a> }
  </div>
}
