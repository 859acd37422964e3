/* What a small window changes is under "Layouts" in style.css. */
.stopwatch { font-variant-numeric: tabular-nums }
[role=timer] { margin: 0; font-size: 3.25rem; font-weight: 700; line-height: 1 }
[role=timer]::after { content: " s"; font-size: 1.25rem; color: var(--frost) }
.lead { min-height: 1.5em; margin: 0.2rem 0 0.4rem; color: var(--coral); font-weight: 600 }
.lead.ahead { color: var(--mint) }
.targets { display: flex; flex-wrap: wrap; gap: 0.25rem 1.25rem; margin: 0 }
/* These can hold a challenger's name. */
.lead, dt { overflow: clip; overflow-wrap: anywhere; white-space: pre-wrap }
dt { color: var(--frost); font-size: 0.75rem }
dd { margin: 0; font-weight: 700 }

.ticket {
  padding: 1rem 1rem 1.4rem;
  background: #fbf4e2;
  color: #2b2a35;
  font-size: 0.9rem;
  /* The bottom edge is torn from a roll. */
  mask: conic-gradient(from -45deg at bottom, transparent, black 1deg 89deg, transparent 90deg) 50% / 12px 100%;
}

h2 { margin: 0 0 0.5rem; font-size: 1.1rem; font-style: italic }
ul { margin: 0; padding: 0; list-style: none }
li { display: flex; gap: 0.4rem; margin: 0; padding: 0.35rem 0; border-top: 1px dashed #c9bda0 }
li b { flex: 0 0 2.3rem }
li i { margin-left: auto; font-style: normal; font-variant-numeric: tabular-nums }
.done { color: #1d7350 }
.done span { text-decoration: line-through }
.frozen { display: flex; gap: 0.5rem; margin: 0.5rem 0 0; color: #2c5f8a; font-size: 0.8rem }
