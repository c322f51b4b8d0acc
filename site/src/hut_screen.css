.item-tile { display: flex; flex-direction: column; gap: 0.65rem }
.item-tile > :global(button) { align-self: start }
.title { display: flex; gap: 0.75rem; align-items: center }
.title h3 { flex: 1; margin: 0; font-size: 1.1rem; overflow-wrap: anywhere }
.badges { display: grid; gap: 0.25rem; justify-items: end }
.summary { display: flex; gap: 1rem; justify-content: space-between }
.open-notice {
  display: flex;
  gap: 0.5rem;
  align-items: start;
  justify-content: space-between;
  padding-inline-start: 0.65rem;
  border-inline-start: 3px solid var(--tone);
}
.lasted { white-space: nowrap }
.history { display: flex; flex-wrap: wrap; gap: 0.5rem; align-items: center; justify-content: space-between; margin-top: auto }

.track {
  --rail: linear-gradient(var(--muted-foreground) 0 0);
  display: flex;
  gap: 4px;
  padding-inline: 4px;
  background: var(--rail) 0 25% / 100% 1.5px no-repeat, var(--rail) 0 75% / 100% 1.5px no-repeat;
}

.track a { width: 10px; height: 1.6rem; border-radius: 2px; background: var(--tone) }
.track .is-good { background: color-mix(in srgb, var(--tone) 35%, var(--card)) }
