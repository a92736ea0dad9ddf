.segmented { align-self: start; justify-self: start }
.words {
  display: flex;
  flex-wrap: wrap;
  gap: 0.25em 0.35em;
  margin-block: 0.5rem;
  font: clamp(1.375rem, 4.5vw, 2rem)/1.35 var(--font-heading);
  overflow-wrap: anywhere;
}
.gap {
  min-height: 0;
  padding: 0;
  border-radius: 0.2em;
  background: color-mix(in oklab, var(--gold) 30%, transparent);
  box-shadow: inset 0 -2px var(--gold);
  color: transparent;
  font: inherit;
  user-select: none;
}
.gap.peeking { color: inherit }
