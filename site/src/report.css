.goals { display: grid; gap: 0.3rem; margin: 0; padding: 0; list-style: none; }

.goals li {
  display: flex;
  align-items: center;
  gap: 0.6rem;
  margin: 0;
  padding: 0.45rem 0.7rem;
  border-radius: 8px;
  background: #11142b80;
}

.goals strong { margin-left: auto; color: var(--dim); font-variant-numeric: tabular-nums; }
.goals .met, .goals .met strong { color: var(--good); }
.goals .missed, .goals .missed strong { color: var(--bad); }

.report { display: grid; gap: 0.75rem; margin-top: auto; }
.report p { color: var(--dim); }
.report p strong { display: block; font-family: var(--font-heading); font-size: 1.2rem; }
.report .won, .report .lost { color: var(--cream); }
.won strong { color: var(--good); }
.lost strong { color: var(--bad); }
.report button { height: 3rem; font-size: 1.05rem; font-weight: 600; }

@media (max-width: 56rem) {
  .report { order: -1; margin: 0; }
  .report button { order: -1; }
}
