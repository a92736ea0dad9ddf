// The verse that was just said, for the class to read aloud, and how the morning is going.
import ../../src/just_said
import ./calendar

pub view SaidToday(term: Int) {
  live today = calendar.span_of(calendar.today)
  live latest = Server.just_said.between(term, @today.0, @today.1)

  if @latest is some(some(said)) {
    words = said.words.trim()
    <section class="said-today" aria-label="The verse that was just said">
      <h2>{said.reference}</h2>
      <blockquote class={length_of(words)}><span>{words}</span></blockquote>
      <p role="status">"{said.count.with_noun("verse", "verses")} said today"</p>
    </section>
  }
}

// Picks the largest of the style sheet's three sizes at which the words should fit beside the
// window.
fn length_of(words: Str) -> Literal {
  if rows(words, 20) <= 6 { "short" } else if rows(words, 30) <= 9 { "long" } else { "very-long" }
}

fn rows(words: Str, row_length: Int) -> Int {
  words.lines().sum(line => max(line.char_count().ceil_div(row_length), 1))
}
