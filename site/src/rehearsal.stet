// A game for learning a verse at home, in which its words disappear a few at a time.
import unicode
import widgets/dialog
import ../../src/verses { Details }

// `hidden` is how many words in each three are blanked out.
table Round | label: Str | hidden: Int | advice: Str {
  read      | "Read"     | 0           | "Read it aloud together, two or three times."
  some_gaps | "Easy"     | 1           | "Say it with the gaps. Tap a gap to peek."
  most_gaps | "Harder"   | 2           | "Say it with the gaps. Tap a gap to peek."
  by_heart  | "By heart" | 3           | "Now say the whole verse. Tap a gap to peek."
}

// A word that's hidden in one round stays hidden in the next, and the first word goes last.
fn is_hidden(position: Int, round: Round) -> Bool { (position + 2) % 3 < round.hidden }

pub view Rehearsal(verse: Details, is_reported: Bool, on.report, on.close) {
  var round = Round.read

  <dialog.Dialog class="roomy stack" aria-label="Practice {verse.reference}" on.close={on.close()}>
    <h2>{verse.reference}</h2>
    <div class="segmented" role="group" aria-label="Round">
      for choice in Round.all {
        <button aria-pressed={choice == @round} on.click={@round = choice}>{choice.label}</button>
      }
    </div>
    <p class="words" key={@round}>
      for i, word in unicode.words(verse.words) key i {
        if is_hidden(i, @round) { <Gap word={word} number={i + 1}/> } else { <span>{word}</span> }
      }
    </p>
    <p class="muted">{@round.advice}</p>
    <footer class="row">
      <button class="end" on.click={on.close()}>"Close"</button>
      if not is_reported {
        <button class="primary" on.click={await on.report()}>"We practiced this"</button>
      }
    </footer>
  </dialog.Dialog>
}

// The word is drawn even while it's hidden, so that the others don't move.
view Gap(word: Str, number: Int) {
  var is_peeking = false

  <button
    class="plain gap"
    class.peeking={@is_peeking}
    aria-label={if @is_peeking { Text(word) } else { "Peek at word {number}" }}
    on.click={@is_peeking = not @is_peeking}
  >
    {word}
  </button>
}
