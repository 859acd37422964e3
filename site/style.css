@import "stet/look";

@palette { color: #ffcd5c; gray: cool }

:root {
  --font-heading: "Iowan Old Style", Palatino, Georgia, "Liberation Serif", serif;
  --night: #101a33;
  --dusk: #1c2a4d;
  --frost: #b9d0ec;
  --gold: #ffcd5c;
  --mint: #7ef0ba;
  --coral: #ff9c8f;
}

body, .game { background: var(--night) }
h2 { font-family: var(--font-heading) }

.game {
  display: grid;
  grid-template:
    "header header" auto
    "stage aside" minmax(0, 1fr)
    "caption aside" auto / minmax(0, 1fr) var(--aside-width, 18.5rem);
  height: 100dvh;
  outline: none;
}

.game.closed { --aside-width: 25rem }
.loading { grid-area: 1 / 1 / -1 / -1; place-self: center; color: var(--frost) }

.game > header {
  grid-area: header;
  display: flex;
  flex-wrap: wrap;
  align-items: center;
  justify-content: space-between;
  gap: 0.25rem 1rem;
  padding: 0.6rem 1.25rem;
}

:is(.caption, dialog) button:not(.primary, .ghost) { background-color: #283a68 }
:is(.caption, dialog) button:not(.primary, .ghost):hover { background-color: #334880 }
dialog { background: var(--dusk) }
.tools { display: flex; margin-right: auto }
.tools > button { background: none; color: var(--frost) }
.tools > button:hover { color: white }

h1 { margin: 0; font-size: 1.5rem; white-space: nowrap }
h1 em { color: var(--mint); font-weight: 400 }

.stage { grid-area: stage; position: relative; overflow: hidden; border-radius: 0 14px 14px 0 }
.stage canvas { position: absolute; width: 100%; height: 100%; touch-action: none; user-select: none }

.prompt {
  position: absolute;
  inset: auto 0.5rem 0.6rem;
  width: fit-content;
  margin: 0 auto;
  padding: 0.35rem 1rem;
  border-radius: 1rem;
  background: rgb(16 26 51 / 0.88);
  font-size: 0.88rem;
  text-align: center;
  pointer-events: none;
}

.game > aside {
  grid-area: aside;
  display: flex;
  flex-direction: column;
  gap: 1rem;
  padding: 0.25rem 1.25rem 1rem;
  overflow-y: auto;
}

.keys { margin-top: auto; color: var(--frost); font-size: 0.85rem }
.keys dl { margin: 0 }
.keys dl > div { padding-block: 0.2rem; border: 0 }

.for-touch { display: none }

@media (hover: none) and (pointer: coarse) {
  .for-keys { display: none }
  .for-touch { display: inline }
}

/* Layouts

   Every rule that depends on the window's size is here. There are three layouts:

   - Wide has the caption under the rink, and the clock and the ticket beside it.
   - Narrow, as on an upright phone, has one column that scrolls.
   - Sideways, as on a phone on its side, has the caption beside the rink too.

   A window that's both narrow and sideways gets both, and sideways wins where they differ. A view's
   own sheet comes after this one, so a rule here needs a more specific selector to override it. */

/* Wide. A run's buttons mustn't take height from the rink, so its message shrinks to fit them in.
   Where they still don't fit beside it, they go under the headline, in place of the advice. */
@media (width > 760px) and (height > 500px) {
  .running .message { flex-basis: 12rem }

  /* The ticket, that message and three buttons take about 50rem, and the rest is a margin for wider
     fonts. */
  @media (width < 56rem) {
    .running .message { flex-basis: 100% }
    .advice { display: none }
  }

  /* "Leave the challenge" makes that about 60rem, again with a margin. Under the headline, the four
     buttons are compact, so that they share one row. */
  @media (width < 68rem) {
    .running.in-challenge .message { flex-basis: 100% }
    .running.in-challenge > button { padding-inline: 0.5rem; font-size: 0.8rem }
    .in-challenge .advice { display: none }
  }
}

/* Narrow and sideways both make the controls and the clock smaller. */
@media (width <= 760px), (height <= 500px) and (aspect-ratio >= 3/2) {
  .tools > button { padding-inline: 0.2rem; font-size: 0.75rem }
  .calendar { gap: 2px }
  .calendar button { font-size: 0.7rem }
  .stage { border-radius: 0 }
  .stopwatch [role=timer] { font-size: 2.25rem }
  .caption.in-challenge { gap: 0.35rem }
  .in-challenge > button { padding-inline: 0.5rem; font-size: 0.8rem }

  /* The buttons below this stay still as a run is paused. */
  .advice { min-height: 2lh }
}

/* Narrow. */
@media (width <= 760px) {
  .game {
    grid-template: "header" auto "stage" 50svh "caption" auto "aside" auto / minmax(0, 1fr);
    height: auto;
  }

  .game > header, .game > aside { padding-inline: 1rem }
  .game > header { column-gap: 0 }
  h1 { font-size: 1rem }
  .tools { margin: 0 -0.5rem 0 0 }
  .game > .caption { min-height: 8.5rem; padding-inline: 1rem }
  .message h2 { font-size: 1.1rem }

  /* On a short phone, a challenge's second row of buttons would push the clock off the screen. */
  @media (500px < height <= 700px) {
    .in-challenge .advice { display: none }
  }
}

/* Sideways. There's no height to spare, so the rink gets all that's under the header. */
@media (height <= 500px) and (aspect-ratio >= 3/2) {
  .game {
    grid-template:
      "header header" auto
      "stage caption" auto
      "stage aside" minmax(0, 1fr) / minmax(0, 1fr) min(20rem, 42%);
    height: 100dvh;
  }

  .game.closed { grid-template-columns: minmax(0, 1fr) 23rem }
  .game > header { flex-wrap: nowrap; column-gap: 0.5rem; padding: 0.25rem 0.5rem }
  .game > aside { gap: 0.4rem; padding: 0 0.75rem 0.5rem }
  h1 { font-size: 0.9rem; line-height: 1.1 }
  h1 em { display: block }
  .tools { margin: 0 auto 0 0 }
  .tools > button { white-space: nowrap }

  /* The prompt has a strip of its own, which stays so that the hotel doesn't jump. */
  .stage canvas { height: calc(100% - 1.75rem); border-radius: 0 14px 14px 0 }

  .prompt {
    inset: auto 0 0;
    display: grid;
    align-items: center;
    height: 1.75rem;
    padding: 0 0.25rem;
    font-size: 0.8rem;
    line-height: 1;
  }

  /* The caption's buttons go under its message. */
  .game > .caption { align-content: start; min-height: 0; padding: 0.25rem 0.75rem 0.5rem }
  .caption .message { flex-basis: 100% }
  .message h2 { font-size: 1.05rem }
  .message p { font-size: 0.8rem }
  .in-challenge > button { min-height: 2.25rem; padding-block: 0 }

  /* The clock stays in view while the ticket scrolls under it. */
  .stopwatch { display: contents }
  .stopwatch [role=timer] { position: sticky; top: 0; z-index: 1; background: var(--night) }
  .stopwatch .lead { flex: none; margin: 0 }

  /* A challenge's name and link go side by side. */
  .link-form { grid-template-columns: 1fr 1fr }
  .link-form > :is(p, footer) { grid-column: 1 / -1 }
}
