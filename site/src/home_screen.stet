// The first screen: the shared window, beside what this person has to do today.
import icons { Icon }
import ../../src/account
import ../../src/records
import ../../src/windows
import ./family { Family }
import ./glass/stained_glass { StainedGlass }
import ./layout { Shell }
import ./turns { Turns }
import ./window_card { WindowCard }
import ./window_screens { LargeLink }

view HomeScreen() at "/" in Shell {
  live me = await Server.account.me()
  live all_windows = await Server.windows.all()
  live own_children = await Server.records.mine()

  if @all_windows.first() is some(window) {
    <div class="beside-window" class.window-last={@me.is_teacher}>
      <WindowCard window={window}><LargeLink window={window}/></WindowCard>
      <div class="stack">
        if @me.is_teacher { <Turns window={window}/> }
        <Family records={@own_children}/>
      </div>
    </div>
  } else {
    <Unstarted me={@me}/>
  }
}

// For a teacher before the first term, and for a parent whom nobody has linked to a child yet.
view Unstarted(me: account.Profile) {
  <div class="beside-window">
    <div class="window-card">
      <StainedGlass picture={:dove} lit={0} unlit={24} label="An unlit window"/>
    </div>
    <div class="stack">
      <h1>"Welcome, {me.name}"</h1>
      if me.is_teacher {
        <p>
          "Start a term, list its memory verses, and add the children. Each verse that you hear will light a pane."
        </p>
        <div><a class="button primary" href="/term">"Start a term"</a></div>
      } else {
        <p>
          "Ask the teacher to link you to your child. The class's window and your child's verses will then appear here."
        </p>
      }
      <HowItWorks/>
    </div>
  </div>
}

view HowItWorks() {
  <ol class="how-it-works">
    <li><Icon name={icons.house}/>"Families practice a verse at home, and say when it's ready."</li>
    <li><Icon name={icons.ear}/>"The teacher hears the child say it, and a pane lights up."</li>
    <li>
      <Icon name={icons.users}/>
      "Panes are kept for every child, and the window never shows who filled which."
    </li>
    <li>
      <Icon name={icons.star}/>
      "Once a child's panes are full, each extra verse earns a private star."
    </li>
  </ol>
}
