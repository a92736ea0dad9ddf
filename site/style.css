@import "stet/look";

@palette { color: #3f4fb0; gray: warm }

:root {
  --font-heading: "Iowan Old Style", "Palatino Linotype", Palatino, Georgia, "Liberation Serif", serif;
  --font-size: 1rem;
  --spacing: 4.5px;
  --radius: 0.625rem;
  --wall: #201c38;
  --stone: #5b5478;
  --gold: #f7b32b;
}

h2, h3 { font-family: var(--font-heading) }

.short-form { max-width: 28rem }

/* Signing in */
.welcome {
  display: grid;
  grid-template-columns: minmax(0, 26rem) minmax(0, 26rem);
  gap: 2rem 4rem;
  place-content: center;
  align-items: center;
  min-height: 100dvh;
  padding: 1.5rem;
}
.welcome h1 { font-size: 2.25rem }
@media (max-width: 52rem) {
  .welcome { grid-template-columns: minmax(0, 26rem); gap: 1.25rem }
  .welcome h1 { font-size: 1.75rem }
  .welcome svg.stained-glass { max-height: 13rem }
}
.sign-in { width: 100% }
.signed-out { visibility: hidden }
.sign-in-again { width: 26rem; border: 0; background: none; box-shadow: none }
.sign-in-again[open] { display: grid; gap: 1rem }
.sign-in-again > .row { order: -1 }
.sign-in-again::backdrop { background: var(--background) }
fieldset[name=code] { display: contents }
.roomy { width: 48rem; max-width: min(100%, 100vw - 2rem) }

/* Verses */
.verses { display: grid; gap: 0.75rem; margin: 0; padding: 0; list-style: none }
.verse {
  display: grid;
  gap: 0.5rem;
  padding: 0.875rem 1.125rem;
  border: 1px solid var(--border);
  border-radius: var(--radius);
  background: var(--card);
}
.verse > header { display: flex; flex-wrap: wrap; align-items: center; gap: 0.25rem 0.625rem }
.verse h3 { margin: 0; font-size: 1.125rem; overflow-wrap: anywhere }
.verse > header time { color: var(--muted-foreground); font-size: 0.875rem }
.verse .end { margin-inline-start: auto }
.verse blockquote {
  margin: 0;
  padding: 0;
  border: 0;
  color: inherit;
  font: 1.125rem/1.5 var(--font-heading);
  white-space: pre-line;
  overflow-wrap: anywhere;
}

/* The window */
.beside-window {
  display: grid;
  grid-template-columns: minmax(0, 26rem) minmax(0, 1fr);
  gap: 2.5rem;
  align-items: start;
}
.window-card {
  margin: 0;
  padding: 1.25rem 1.5rem;
  border-radius: calc(var(--radius) * 1.5);
  background: var(--wall);
  color: #f4f0e6;
  text-align: center;
}
.window-card.complete { --stone: var(--gold) }
.window-card figcaption {
  display: grid;
  justify-items: center;
  gap: 0.25rem;
  margin-top: 0.5rem;
  color: inherit;
  font-size: 1rem;
}
.window-card h2 { margin: 0; font-size: 1.375rem; overflow-wrap: anywhere }
.window-card p { margin: 0; color: #f5d58a }
.beside-window > .window-card { position: sticky; top: 5rem }

.window-card a, .large-window > a {
  display: inline-flex;
  align-items: center;
  gap: 0.375rem;
  padding: 0.25rem;
  color: #cfc9e8;
  font-size: 0.875rem;
}

.how-it-works { display: grid; gap: 0.75rem; margin: 0; padding: 0; list-style: none }
.how-it-works li {
  display: flex;
  gap: 0.875rem;
  padding: 1rem 1.125rem;
  border-radius: var(--radius);
  background: var(--muted);
}
.how-it-works svg { flex: none; width: 1.5rem; height: 1.5rem; color: var(--primary-text) }

.gallery {
  display: grid;
  grid-template-columns: repeat(auto-fill, minmax(min(100%, 17rem), 1fr));
  gap: 1.5rem;
}
.large-window {
  display: grid;
  place-items: center;
  min-height: 100dvh;
  background: var(--wall);
  color: #f4f0e6;
}
.large-window > a { position: absolute; inset: 1rem auto auto 1rem }
.large-window .window-card { width: 100% }
.large-window .window-card > svg { max-height: calc(100dvh - 7.5rem) }

.discreet-notices {
  position: fixed;
  inset: 0.5rem 0.5rem auto auto;
  display: grid;
  max-width: calc(100vw - 6rem);
  gap: 0.25rem;
}
.discreet-notices > div { padding: 0.5rem 1rem; border-radius: var(--radius); background: var(--card) }

.said-today { display: grid; gap: 0.75rem; padding: 0.5rem 1.5rem 2rem; text-align: center }
.said-today > * { margin: 0; overflow-wrap: anywhere }
.said-today h2 { color: var(--gold); font-size: 1.75rem }
.said-today blockquote {
  padding: 0;
  border: 0;
  color: inherit;
  font: 2rem/1.25 var(--font-heading);
  white-space: pre-line;
  text-wrap: balance;
}
.said-today p { color: #f5d58a }

/* On the classroom's screen the verse goes beside the window, and neither may outgrow the screen. */
@media screen and (orientation: landscape) {
  .large-window:has(.said-today) {
    grid-template: minmax(0, 1fr) / minmax(0, 2fr) minmax(0, 3fr);
    height: 100dvh;
  }
  .large-window:has(.said-today) .window-card {
    display: grid;
    grid-template-rows: minmax(0, 1fr) auto;
    max-height: 100%;
  }
  .large-window:has(.said-today) .window-card > svg { height: 100%; max-height: none }

  .said-today {
    grid-template-rows: auto minmax(0, 1fr) auto;
    gap: 0.5em;
    max-height: 100%;
    padding: 0.75em 1.5em 0.75em 0.5em;
    font-size: max(1rem, min(4dvh, 2.5vw));
  }
  .said-today h2 { font-size: 1.4em; line-height: 1.15 }
  .said-today p { font-size: 1em }
  .said-today blockquote { overflow: hidden; font-size: calc(var(--size) * 0.1em) }
  .said-today blockquote:not(.cut) > span { display: block }
  .said-today .cut {
    display: -webkit-box;
    font-size: 1em;
    -webkit-box-orient: vertical;
    -webkit-line-clamp: 12;
  }
}

@media print {
  .large-window { --wall: #fff }
  .large-window > a, .said-today, .discreet-notices { display: none }
  .large-window h2, .large-window p { color: #000 }
}

.pictures {
  display: grid;
  grid-template-columns: repeat(auto-fit, minmax(7.5rem, 1fr));
  gap: 0.75rem;
  padding: 0;
  border: 0;
}
.pictures label {
  display: grid;
  grid-template-columns: auto 1fr;
  align-content: start;
  align-items: start;
  gap: 0.5rem;
  margin: 0;
  padding: 0.625rem;
  border-radius: var(--radius);
  background: var(--wall);
  color: #f4f0e6;
  font-size: 0.8125rem;
  cursor: pointer;
}
.pictures label > svg { grid-column: 1 / -1; max-height: 15rem }
.pictures label:has(:checked) { --stone: var(--gold); outline: 3px solid var(--gold) }

@media (max-width: 52rem) {
  .beside-window { grid-template-columns: minmax(0, 1fr); gap: 1.5rem }
  .beside-window > .window-card { position: static }
  .window-last > .window-card { order: 1 }
  .beside-window > .window-card > svg { max-height: 21rem }
}

/* A child's record */
.with-aside {
  display: grid;
  grid-template-columns: minmax(0, 1fr) 21rem;
  gap: 2.5rem;
  align-items: start;
}
.link-form { display: grid; grid-template-columns: 1fr auto; align-items: start; gap: 0.5rem }
.link-form input { width: 100% }
.link-form > button { margin-top: 1.875rem }
.share fieldset { margin: 0; padding: 0; border: 0 }
.standing {
  display: flex;
  flex-wrap: wrap;
  align-items: center;
  gap: 0.75rem 1.25rem;
  padding: 1rem 1.125rem;
  border-radius: var(--radius);
  background: var(--muted);
}
.standing p { display: grid; margin: 0 }
.standing small { color: var(--muted-foreground) }
.standing .tally { font-size: 1.75rem }

.tally {
  display: inline-flex;
  flex-wrap: wrap;
  align-items: center;
  gap: 0.2em;
  vertical-align: middle;
}
td.marks .tally { font-size: 1.125rem }
td.marks .row { flex-wrap: wrap; gap: 0.25rem 0.5rem }
@media (max-width: 30rem) { .new-child > :first-child { flex-basis: 100% } }
.mark {
  width: 0.85em;
  height: 1.25em;
  border: 1.5px dashed var(--muted-foreground);
  border-radius: 0.5em 0.5em 0.08em 0.08em / 0.7em 0.7em 0.08em 0.08em;
}
.mark.filled {
  border: 1.5px solid #17132a;
  background: linear-gradient(150deg, #ffffff66, transparent 60%), var(--jewel);
}
.jewel-0 { --jewel: #d22f45 }
.jewel-1 { --jewel: #2461cf }
.jewel-2 { --jewel: #2fa352 }
.jewel-3 { --jewel: #8248b8 }
.jewel-4 { --jewel: #f2802b }
.tally .star { width: 1.1em; height: 1.1em; fill: var(--gold); stroke: #9a6400; stroke-width: 1.25 }

.verse > footer { display: flex; flex-wrap: wrap; align-items: center; gap: 0.5rem }
.verse.this-week:not(.said) { border-color: var(--gold); box-shadow: 0 0 0 1px var(--gold) }
.due { color: var(--primary-text); font-weight: 600 }
.tip {
  display: grid;
  margin: 0;
  padding-inline-start: 0.75rem;
  border-inline-start: 3px solid var(--gold);
  overflow-wrap: anywhere;
}
.tip small { color: var(--muted-foreground) }
.verse.said { background: none }
.verse.said blockquote { color: var(--muted-foreground); font-size: 1rem }

@media (max-width: 52rem) {
  .with-aside { grid-template-columns: minmax(0, 1fr); gap: 1.5rem }
  .verse .badge.end { margin-inline-start: 0 }
}

/* Whose turn it is */
.turns { display: grid; gap: 0.5rem; margin: 0; padding: 0; list-style: none }
.turns:not(:last-child) { margin-bottom: 1.25rem }
.turn {
  display: flex;
  align-items: center;
  gap: 1rem;
  padding: 0.625rem 0.75rem 0.625rem 1.125rem;
  border: 1px solid var(--border);
  border-radius: var(--radius);
  background: var(--card);
  color: inherit;
  text-decoration: none;
}
a.turn:hover { border-color: var(--primary-text) }
.turn > div { flex: 1; min-width: 0 }
.turn h3 { margin: 0; font-size: 1.125rem; overflow-wrap: anywhere }
.turn small { color: var(--muted-foreground) }
.turn p {
  display: flex;
  align-items: center;
  gap: 0.375rem;
  margin: 0;
  color: var(--primary-text);
  font-size: 0.875rem;
}
.turn svg { flex: none }
.turn .tally { justify-content: end; max-width: 40%; font-size: 1.125rem }
.for-panes > :first-child .turn { border-color: var(--gold); box-shadow: 0 0 0 1px var(--gold) }
.sundays { display: flex; flex-wrap: wrap; align-items: center; gap: 0.25rem 0.5rem; margin: 0 }
