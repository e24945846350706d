.piece-tools {
  display: flex;
  flex-wrap: wrap;
  align-items: center;
  gap: 0.5rem;
  padding: 0.5rem 0.65rem;
  border-radius: 12px;
  background: var(--panel);
}

.whereabouts { flex: 1 1 8rem; margin: 0; color: var(--dim); font-size: 0.8rem; line-height: 1.2; font-variant-numeric: tabular-nums; }
