// The verse that was just said, for the class to read aloud, and how the morning is going.
import ../../src/just_said
import ./calendar

pub view SaidToday(term: Int) {
  live today = calendar.span_of(calendar.today)
  live latest = Server.just_said.between(term, @today.0, @today.1)

  if @latest is some(some(said)) {
    <section class="said-today" aria-label="The verse that was just said">
      <h2>{said.reference}</h2>
      <blockquote>{said.words}</blockquote>
      <p role="status">"{said.count.with_noun("verse", "verses")} said today"</p>
    </section>
  }
}
