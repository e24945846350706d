.tools { display: grid; grid-template-columns: auto auto; gap: 0.5rem; }
.tools button { background: var(--line); }

button { border-color: transparent; background: #11142bb3; }
button:hover:enabled, button[aria-pressed="true"] { background: #454b85; }

/* These two float in the picture's top corners. */
.history, .hint { position: absolute; top: 0.6rem; display: flex; gap: 0.35rem; }
.history { left: 0.6rem; }
.hint { right: 0.6rem; align-items: center; }

.hint p {
  margin: 0;
  padding: 0.35rem 0.7rem;
  border-radius: var(--radius);
  background: #11142bb3;
  color: #9ff7ea;
  pointer-events: none;
}

/* A small picture has no room to spare, so they go in a row under it. */
@media (max-width: 40rem) {
  .history { position: static; padding: 0.5rem 0.5rem 0; }
  .hint { top: auto; right: 0.5rem; bottom: 0; left: 9.5rem; justify-content: end; }
  .hint p { padding: 0; background: none; font-size: 0.7rem; line-height: 1.15; }
  button { background: var(--panel); }
}
