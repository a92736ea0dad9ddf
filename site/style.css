@import "stet/look";

@palette { color: #3f4fb0; gray: warm }

:root {
  --font-heading: "Iowan Old Style", "Palatino Linotype", Palatino, Georgia, "Liberation Serif", serif;
  --radius: 0.75rem;
}

.short-form { max-width: 28rem }

.sign-in { width: 100%; max-width: 24rem; margin-inline: auto }
.signed-out { visibility: hidden }
.sign-in-again { width: 26rem; border: 0; background: none; box-shadow: none }
.sign-in-again[open] { display: grid; gap: 1rem }
.sign-in-again > .row { order: -1 }
.sign-in-again::backdrop { background: var(--background) }
fieldset[name=code] { display: contents }
dialog.roomy { width: 44rem }

/* Verses */
.verses { display: grid; gap: 0.75rem; margin: 0; padding: 0; list-style: none }
.verse { display: grid; gap: 0.5rem; padding: 0.875rem 1.125rem; border: 1px solid var(--border); border-radius: var(--radius); background: var(--card) }
.verse > header { display: flex; flex-wrap: wrap; align-items: center; gap: 0.25rem 0.625rem }
.verse h3 { margin: 0; font-size: 1.125rem; overflow-wrap: anywhere }
.verse > header time { color: var(--muted-foreground); font-size: 0.875rem }
.verse .end { margin-inline-start: auto }
.verse blockquote { margin: 0; padding: 0; border: 0; color: inherit; font: 1.125rem/1.5 var(--font-heading); white-space: pre-line; overflow-wrap: anywhere }
