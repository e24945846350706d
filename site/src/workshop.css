.workshop-buttons { display: flex; gap: 0.25rem; }

.share { background: var(--line); }

/* Where the header has no room for these, they get a row of their own. */
@container (max-width: 56rem) {
  .workshop-buttons { order: 1; flex-basis: 100%; justify-content: end; }
}

@media (max-width: 40rem) {
  .workshop-buttons button { flex: auto; padding-inline: 0.4rem; }
}

.settings { display: grid; grid-template-columns: minmax(0, 1fr) 6.5rem; gap: 0.5rem; margin-top: -0.6rem; }
.settings label { margin: 0; }
