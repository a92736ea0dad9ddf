// One child's record, where a teacher hears their verses.
import ../../src/account
import ../../src/records { Record }
import ./child_settings { ChildSettings }
import ./layout { Shell }
import ./record { RecordView }

view ChildScreen(id: Text, term: Int? = none) at "/children/{id}" in Shell {
  live me = await Server.account.me()
  live record = await Server.records.of_child(id, term)

  <title>{@record.name}</title>
  <header>
    <hgroup>
      <h1>{@record.name}</h1>
      <p>{@record.term.plan.name}</p>
    </hgroup>
    <a class="button" href="/">
      if @me.is_teacher { "Who's next?" } else { "See the window" }
    </a>
  </header>
  <div class="with-aside">
    <div class="stack" key={@record.term.number}>
      <RecordView record={@record} setting={if @me.is_teacher { :school } else { :home }}/>
    </div>
    <aside class="stack">
      if @me.is_teacher { <ChildSettings record={@record}/> }
      if @record.terms.size > 1 { <TermLinks record={@record}/> }
    </aside>
  </div>
}

view TermLinks(record: Record) {
  <nav class="card stack" aria-label="Terms">
    <h2>"Terms"</h2>
    for term in record.terms.reversed() key term.number {
      <a
        href="/children/{record.child_id}?term={term.number}"
        aria-current={if term.number == record.term.number { "page" }}
      >
        {term.plan.name}
      </a>
    }
  </nav>
}
