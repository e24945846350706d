.steps {
  display: grid;
  container-type: inline-size;
  grid-auto-columns: minmax(0, 1fr);
  grid-auto-flow: column;
  gap: 0.5rem;
  margin: 0;
  padding: 0;
  list-style: none;
}

.steps li {
  display: flex;
  align-items: center;
  gap: 0.6rem;
  margin: 0;
  padding: 0.5rem 0.65rem;
  border-radius: 12px;
  background: var(--panel);
  font-size: 0.8rem;
  line-height: 1.25;
}

.steps small { display: block; color: var(--dim); font-size: 0.72rem; }
.miniature { display: block; width: 100%; height: var(--miniature-height, 3rem); }
.steps .miniature, .unopened { flex: none; width: 38%; }
.unopened { display: grid; place-items: center; height: 2.2rem; color: #575e9f; font-size: 1.4rem; }

.budget { display: grid; gap: 0.45rem; }
.segmented { display: grid; grid-template-columns: 1fr 1fr; background: var(--night); }
.segmented [aria-pressed="true"] { background: var(--line); color: var(--cream); }
.gauge { height: 6px; margin-top: 0.2rem; overflow: hidden; border-radius: 3px; background: var(--night); }
.gauge div { min-width: 4px; height: 100%; background: var(--gold); transition: width 0.25s; }
.segment-count { color: var(--dim); font-size: 0.85rem; }
.segment-count strong { color: var(--cream); }
.over .gauge div { background: var(--bad); }
.over strong { color: var(--bad); }

@container (max-width: 54rem) {
  .steps li { flex-direction: column; gap: 0.2rem; padding-inline: 0.3rem; text-align: center; }
  .steps .miniature { width: 90%; height: 2.2rem; }
}

@media (max-width: 40rem) {
  .steps { gap: 0.25rem; }
  .steps li { padding-inline: 0.1rem; font-size: 0.68rem; }
  .steps small { font-size: 0.62rem; }
}
