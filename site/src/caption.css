.caption {
  grid-area: caption;
  display: flex;
  flex-wrap: wrap;
  align-items: center;
  align-content: center;
  gap: 0.5rem 0.75rem;
  /* There's room for the longest caption, so that the hotel doesn't jump as a run starts. */
  min-height: 6rem;
  padding: 0.5rem 1.25rem;
}

/* A name with a tower of accents mustn't spill over its neighbors. */
[role=status] { flex: 1 1 18rem; overflow: clip }
h2 { margin: 0; color: var(--gold); font-size: 1.35rem }
p { margin: 0.15rem 0 0; color: var(--frost); font-size: 0.92rem; line-height: 1.35 }
.warning { color: var(--coral); font-weight: 600 }
.spacer { visibility: hidden }
.verdict { color: white; font-weight: 700 }
bdi, .verdict { overflow-wrap: anywhere; white-space: pre-wrap }

/* A run's buttons mustn't take height from the rink. Where they don't fit beside the advice, they
   take its place. */
@media (width > 760px) and (height > 500px) {
  .running [role=status] { flex-basis: 12rem }

  @media (width < 56rem) {
    .running [role=status] { flex-basis: 100% }
    .advice { display: none }
  }

  @media (width < 68rem) {
    .running.crowded [role=status] { flex-basis: 100% }
    .running.crowded > :global(button) { padding-inline: 0.5rem; font-size: 0.8rem }
    .crowded .advice { display: none }
  }
}

/* A challenge's second row of buttons would push the clock off a small phone. */
@media (width <= 760px) and (500px < height <= 700px) {
  .crowded .advice { display: none }
}

@media (max-width: 760px) {
  .caption { min-height: 8.5rem; padding-inline: 1rem }
  h2 { font-size: 1.1rem }
  /* The buttons below this stay still as a run is paused. */
  .advice { min-height: 2lh }
  .crowded { gap: 0.35rem }
  .crowded > :global(button) { padding-inline: 0.5rem; font-size: 0.8rem }
}

@media (max-height: 500px) and (min-aspect-ratio: 3/2) {
  .caption { align-content: start; min-height: 0; padding: 0.25rem 0.75rem 0.5rem }
  [role=status] { flex-basis: 100% }
  h2 { font-size: 1.05rem }
  p { font-size: 0.8rem }
  .advice { min-height: 2lh }
  .crowded { gap: 0.35rem }
  .crowded > :global(button) { min-height: 2.25rem; padding: 0 0.5rem; font-size: 0.8rem }
}
