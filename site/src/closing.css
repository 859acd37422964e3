.results { --border: var(--dusk) }
.results :global(:is(div, table, tr, th, td)) { background: transparent }
.results :global(td) { padding-block: 0.45rem }
.results :global(:is(th, td):first-child) { padding-left: 0; text-align: left }
.results :global(.stars) { color: var(--gold) }
h2 { margin: 0; font-size: 1.6rem }
p { margin: 0 0 0.5rem; color: var(--gold) }
b { white-space: nowrap }
small { display: block; color: var(--frost); font-size: 0.75rem }

.playback { display: flex; flex: 1 1 18rem; align-items: center; gap: 0.75rem }
.playback :global(button) { min-width: 5rem }
.playback input { flex: 1; min-width: 0 }
