/* These are kept narrow, since a second row would push the main button off a laptop's screen. */
.tools { display: flex; flex-wrap: wrap; gap: 0.35rem; }
.tools button { flex: auto; padding-inline: 0.2rem; background: var(--line); }

button { border-color: transparent; background: var(--surface); }
button:hover:enabled, button[aria-pressed="true"] { background: #454b85; }

/* These stay off the street, where they could cover a corner. */
.picture-buttons {
  --surface: var(--panel);
  display: flex;
  justify-content: space-between;
  gap: 0.5rem;
  padding: 0.5rem 0.5rem 0;
}

.history, .hint { display: flex; align-items: center; gap: 0.35rem; }
.hint p { margin: 0 0.35rem 0 0; color: #9ff7ea; }

/* The pavement is 4.6% as deep as the picture is wide, so a large one can hold them. */
@container (min-width: 46rem) {
  .picture-buttons {
    --surface: var(--night);
    position: absolute;
    inset: auto 0 0;
    height: 4.5cqw;
    padding-top: 0;
  }

  .hint p { padding: 0.2rem 0.7rem; border-radius: var(--radius); background: var(--surface); }
}

@media (max-width: 40rem) {
  .hint p { font-size: 0.7rem; line-height: 1.15; }
}
