@import "stet/look";

@palette { color: #ffcd5c; gray: cool }

:root {
  --font-heading: "Iowan Old Style", Palatino, Georgia, "Liberation Serif", serif;
  --night: #101a33;
  --dusk: #1c2a4d;
  --frost: #b9d0ec;
  --gold: #ffcd5c;
  --mint: #7ef0ba;
  --coral: #ff9c8f;
}

body, .game { background: var(--night) }
h2 { font-family: var(--font-heading) }

.game {
  display: grid;
  grid-template:
    "header header" auto
    "stage aside" minmax(0, 1fr)
    "caption aside" auto / minmax(0, 1fr) var(--aside-width, 18.5rem);
  height: 100dvh;
  outline: none;
}

.game.closed { --aside-width: 25rem }
.loading { grid-area: 1 / 1 / -1 / -1; place-self: center; color: var(--frost) }

.game > header {
  grid-area: header;
  display: flex;
  flex-wrap: wrap;
  align-items: center;
  justify-content: space-between;
  gap: 0.25rem 1rem;
  padding: 0.6rem 1.25rem;
}

:is(.caption, dialog) button:not(.primary, .ghost) { background-color: #283a68 }
:is(.caption, dialog) button:not(.primary, .ghost):hover { background-color: #334880 }
dialog { background: var(--dusk) }
.tools { display: flex; margin-right: auto }
.tools > button { background: none; color: var(--frost) }
.tools > button:hover { color: white }

h1 { margin: 0; font-size: 1.5rem; white-space: nowrap }
h1 em { color: var(--mint); font-weight: 400 }

.stage { grid-area: stage; position: relative; overflow: hidden; border-radius: 0 14px 14px 0 }
.stage canvas { position: absolute; width: 100%; height: 100%; touch-action: none; user-select: none }

.prompt {
  position: absolute;
  inset: auto 0.5rem 0.6rem;
  width: fit-content;
  margin: 0 auto;
  padding: 0.35rem 1rem;
  border-radius: 1rem;
  background: rgb(16 26 51 / 0.88);
  font-size: 0.88rem;
  text-align: center;
  pointer-events: none;
}

.game > aside {
  grid-area: aside;
  display: flex;
  flex-direction: column;
  gap: 1rem;
  padding: 0.25rem 1.25rem 1rem;
  overflow-y: auto;
}

.keys { margin-top: auto; color: var(--frost); font-size: 0.85rem }
.keys dl { margin: 0 }
.keys dl > div { padding-block: 0.2rem; border: 0 }

.for-touch { display: none }

@media (hover: none) and (pointer: coarse) {
  .for-keys { display: none }
  .for-touch { display: inline }
}

@media (max-width: 760px) {
  .game {
    grid-template: "header" auto "stage" 50svh "caption" auto "aside" auto / minmax(0, 1fr);
    height: auto;
  }

  .game > header, .game > aside { padding-inline: 1rem }
  h1 { font-size: 1rem }
  .game > header { column-gap: 0 }
  .tools { margin: 0 -0.5rem 0 0 }
  .tools > button { padding-inline: 0.2rem; font-size: 0.75rem }
  .stage { border-radius: 0 }
}

/* A phone on its side has no height to spare, so the caption goes beside the rink. */
@media (max-height: 500px) and (min-aspect-ratio: 3/2) {
  .game {
    grid-template:
      "header header" auto
      "stage caption" auto
      "stage aside" minmax(0, 1fr) / minmax(0, 1fr) min(20rem, 42%);
    height: 100dvh;
  }

  .game.closed { grid-template-columns: minmax(0, 1fr) 23rem }
  .game > header { flex-wrap: nowrap; column-gap: 0.5rem; padding: 0.25rem 0.5rem }
  .game > aside { gap: 0.4rem; padding: 0 0.75rem 0.5rem }
  h1 { font-size: 0.9rem; line-height: 1.1 }
  h1 em { display: block }
  .tools { margin: 0 auto 0 0 }
  .tools > button { padding-inline: 0.2rem; font-size: 0.75rem; white-space: nowrap }

  /* The prompt has a strip of its own, which stays so that the hotel doesn't jump. */
  .stage { border-radius: 0 }
  .stage canvas { height: calc(100% - 1.75rem); border-radius: 0 14px 14px 0 }

  .prompt {
    inset: auto 0 0;
    display: grid;
    align-items: center;
    height: 1.75rem;
    padding: 0 0.25rem;
    font-size: 0.8rem;
    line-height: 1;
  }
}
