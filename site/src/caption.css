/* What a small window changes is under "Layouts" in style.css. */
.caption {
  grid-area: caption;
  display: flex;
  flex-wrap: wrap;
  align-items: center;
  align-content: center;
  gap: 0.5rem 0.75rem;
  /* There's room for the longest caption, so that the hotel doesn't jump as a run starts. */
  min-height: 6rem;
  padding: 0.5rem 1.25rem;
}

/* A name with a tower of accents mustn't spill over its neighbors. */
.message { flex: 1 1 18rem; overflow: clip }
h2 { margin: 0; color: var(--gold); font-size: 1.35rem }
p { margin: 0.15rem 0 0; color: var(--frost); font-size: 0.92rem; line-height: 1.35 }
.warning { color: var(--coral); font-weight: 600 }
.spacer { visibility: hidden }
.verdict { color: white; font-weight: 700 }
bdi, .verdict { overflow-wrap: anywhere; white-space: pre-wrap }
