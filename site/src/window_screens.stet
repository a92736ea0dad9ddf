// Every term's window, and one by itself to show to the class or to print.
import icons { Icon }
import notices { Notice, Notices }
import ../../src/account
import ../../src/windows
import ./layout { Layout, Shell }
import ./said_today { SaidToday }
import ./window_card { WindowCard }

view GalleryScreen() at "/windows" in Shell {
  live all_windows = await Server.windows.all()

  <title>"Our windows"</title>
  <hgroup>
    <h1>"Our windows"</h1>
    <p>"One for each term, kept just as the class left it."</p>
  </hgroup>
  if @all_windows.is_empty() { <p class="empty">"There are no windows to see yet."</p> }
  <div class="gallery">
    for window in @all_windows key window.term.number {
      <WindowCard window={window}><LargeLink window={window}/></WindowCard>
    }
  </div>
}

pub view LargeLink(window: windows.Window) {
  <a href="/windows/{window.term.number}" aria-label="Show {window.term.plan.name} large">
    <Icon name={icons.maximize}/>
    "Show it large"
  </a>
}

// This has no frame around it, so that nobody's name is on the classroom's screen.
view LargeWindow(term: Int) at "/windows/{term}" in Layout {
  live me = await Server.account.me()
  live all_windows = await Server.windows.all()

  task live { await Server.follow_changes() }

  <main class="large-window">
    <a href="/"><Icon name={icons.arrow_left}/>"Back"</a>
    if @all_windows.first_where(it => it.term.number == term) is some(window) {
      <title>{window.term.plan.name}</title>
      <WindowCard window={window}/>
      if @me.is_teacher { <SaidToday term={term}/> }
    } else {
      <h1>"We can't find that window."</h1>
    }
  </main>
  <div class="discreet-notices">
    // One Notices draws errors and questions, and another draws status messages. Both may name a
    // child, so both need a stand-in.
    for is_status in [false, true] {
      <Notices status={is_status}>
        view show(notice) { <DiscreetNotice notice={notice}/> }
      </Notices>
    }
  </div>
}

// A notice outlasts the screen that it's about, and may quote a child's name or their share. Stet
// shows the whole of any that the page leaves undrawn, so the class is shown a stand-in.
view DiscreetNotice(notice: Notice) {
  if notice.kind is :out_of_date | :waiting {
    {notice.text}
  } else {
    "There's a message for you. Go back to read it."
  }
  <notices.Buttons notice={notice}/>
}
