.map { width: min(52rem, 100vw - 1.5rem); max-width: none; }
header { display: flex; align-items: center; justify-content: space-between; }
.cards { display: grid; grid-template-columns: repeat(auto-fill, minmax(8.5rem, 1fr)); gap: 0.6rem; }

.street {
  display: grid;
  gap: 0.5rem;
  align-content: start;
  justify-content: stretch;
  padding: 0.75rem 0.5rem;
  border: 2px solid transparent;
  border-radius: 12px;
  background: #171b39;
  font-size: 0.8rem;
  text-align: center;
}

.street:hover { border-color: #575e9f; }
.street[aria-current="true"] { border-color: var(--gold); }
.street b { color: var(--gold); }
.picture { --miniature-height: 4.5rem; display: grid; place-items: center; height: 4.5rem; color: #575e9f; font-size: 1.8rem; }

h3 { color: var(--gold); font-size: 0.75rem; letter-spacing: 0.12em; text-transform: uppercase; }
.none { color: var(--dim); }
.friends { display: grid; grid-template-rows: 1fr auto; gap: 0.2rem; }
.friends .street { white-space: pre-wrap; overflow-wrap: anywhere; }
