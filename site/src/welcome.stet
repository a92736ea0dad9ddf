// What a visitor sees. Its window is only a picture, and says nothing about the class.
import ./glass/stained_glass { StainedGlass }
import ./sign_in { SignInForm }

pub view Welcome() {
  <main class="welcome">
    <div class="window-card">
      <StainedGlass
        picture={:dove}
        lit={51}
        unlit={9}
        label="A stained glass window, nearly filled"
      />
    </div>
    <div class="stack">
      <hgroup>
        <h1>"A Window We All Fill"</h1>
        <p>
          "Each verse that a child learns lights a pane. Panes are kept for every child, so the window is only finished when we finish it together."
        </p>
      </hgroup>
      <SignInForm/>
    </div>
  </main>
}
