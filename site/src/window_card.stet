// The shared window on its wall, with how far the class has come.
import ../../src/shares { Glass }
import ../../src/windows
import ./glass/stained_glass { StainedGlass }

pub view WindowCard(window: windows.Window, children: view()) {
  live glass = window.glass
  live picture = window.term.plan.picture

  <figure class="window-card" class.complete={is_complete(@glass)}>
    <StainedGlass
      picture={@picture}
      lit={@glass.lit}
      unlit={@glass.unlit}
      label="{@picture.title}. {progress(@glass)}"
    />
    <figcaption>
      <h2>{window.term.plan.name}</h2>
      <p role="status">{progress(@glass)}</p>
      children()
    </figcaption>
  </figure>
}

fn is_complete(glass: Glass) -> Bool { glass.lit > 0 and glass.unlit == 0 }

fn progress(glass: Glass) -> Text {
  total = glass.lit + glass.unlit
  if total == 0 { return "There are no panes until a child joins." }
  if is_complete(glass) { return "We filled our window together!" }
  "{glass.lit} of {total.with_noun("pane", "panes")} filled"
}
