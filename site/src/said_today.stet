// The verse that was just said, for the class to read aloud, and how the morning is going.
import browser
import ../../src/just_said
import ./calendar

pub view SaidToday(term: Int) {
  live today = calendar.span_of(calendar.today)
  live latest = Server.just_said.between(term, @today.0, @today.1)

  if @latest is some(some(said)) {
    <section class="said-today" aria-label="The verse that was just said">
      <h2>{said.reference}</h2>
      // A longer reference leaves the words less room.
      <FittedWords words={said.words.trim()} key={(said.reference, said.words)}/>
      <p role="status">"{said.count.with_noun("verse", "verses")} said today"</p>
    </section>
  }
}

// Sizes are in tenths of the text around the words.
const largest_size = 20

// Up to 600 characters in 16 lines have to show whole, even in the widest letters and under the
// longest reference. Longer words are cut short before they get too small to read.
fn smallest_size(words: Str) -> Int {
  if words.char_count() <= 600 and words.lines().size <= 16 { 3 } else { 6 }
}

// Sets the words as large as they fit. That's measured, since it depends on the letters, on where
// the lines break, and on which font the reader has.
view FittedWords(words: Str) {
  var size = largest_size
  var is_cut = false

  action fit(room: HTMLElement) {
    restart if running

    @is_cut = false
    for smaller in reverse smallest_size(words)..=largest_size {
      @size = smaller
      await next_draw()
      if room.first_element_child is some(all_words)
          and all_words.client_height <= room.client_height {
        return
      }
    }

    @is_cut = true
  }

  // An observer is also called as it starts.
  fn follow_screen(room: HTMLElement) { ResizeObserver(_ => fit(room)).observe(document.body) }

  <blockquote class.cut={@is_cut} style.--size={@size} on.mount={follow_screen(element)}>
    <span>{words}</span>
  </blockquote>
}
