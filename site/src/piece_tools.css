.piece-tools {
  display: flex;
  flex-wrap: wrap;
  align-items: center;
  gap: 0.5rem;
  padding: 0.5rem 0.65rem;
  border-radius: 12px;
  background: var(--panel);
}

.whereabouts { flex: 1 1 8rem; margin: 0; color: var(--dim); font-size: 0.8rem; line-height: 1.2; text-wrap: balance; font-variant-numeric: tabular-nums; }
.piece-tools ~ :global(.steps) { grid-column: 1 / -1; }
.menus, .moves { display: flex; gap: 0.3rem; }
.adder, .moves button { background: var(--line); }
.chooser { width: 11.5rem; }
.chooser span { overflow: hidden; text-overflow: ellipsis; }

/* Without this, quick taps would zoom the page. */
.moves button { touch-action: manipulation; }

@media (max-width: 40rem) {
  .menus { flex-basis: 100%; }
  .chooser { flex: auto; }
  .whereabouts { flex-basis: 5rem; }
}
