/* What a small window changes is under "Layouts" in style.css. */
nav { display: flex; flex: 0 1 38rem; gap: 0.25rem; min-width: 0 }

button {
  display: grid;
  flex: 1;
  gap: 0;
  justify-items: center;
  justify-content: center;
  min-width: 0;
  padding: 0.3rem 0;
  border-radius: 8px;
  background: var(--dusk);
  font-size: 0.85rem;
  font-variant-numeric: tabular-nums;
  line-height: 1.25;
  white-space: nowrap;
}

small { color: inherit; font-size: 0.8em; opacity: 0.8 }
button:enabled:hover { filter: brightness(1.25) }
button:disabled { opacity: 0.5 }
button[aria-current] { background: var(--gold); color: var(--night) }
