main {
  /* The picture is as large as the window's height allows. app.stet gives its sizes, in its own units. */
  --widest-play: calc((100dvh - 6.25rem) * var(--picture-width) / var(--picture-height));

  display: grid;
  grid-template: "header play" auto "notes play" 1fr / 21rem minmax(0, max(var(--widest-play), 30rem));
  justify-content: center;
  gap: 1rem 1.75rem;
  min-height: 100dvh;
  padding: 1rem 1.25rem;
}

header { grid-area: header; display: grid; gap: 0.5rem }
h1, h2, p { margin: 0 }
h1 { font-size: 1.65rem; line-height: 1.2; color: var(--primary-text) }
h2 { font-size: 1.2rem }
nav { display: flex; flex-wrap: wrap; gap: 0.375rem; margin-block: 0.125rem 0.5rem }
.story { color: var(--muted-foreground) }

/* The longest wording has room from the start, so that what's below doesn't jump when the search ends. */
.finding { min-height: 2lh; margin-top: -0.5rem; font-weight: 600 }

.notes { grid-area: notes; display: grid; gap: 0.75rem; align-content: start }

.play { container-type: inline-size; grid-area: play; position: sticky; top: 1rem; align-self: start; display: grid; gap: 0.75rem }
.stage { position: relative }
.frame { overflow: hidden; border-radius: 1rem; box-shadow: 0 6px 24px #2f3d1a38 }

/* During a drag the lawn is fixed to the screen. The page keeps its height and its scroll too, so
   that the rest doesn't slide about behind the lawn as the card and the patches come and go. */
.held { min-height: calc(1px * var(--page-height)); overflow-anchor: none }
.held .play { position: fixed; z-index: 1; left: calc(1px * var(--play-left)); top: calc(1px * var(--play-top)); width: calc(1px * var(--play-width)) }

/* A toast's usual corner is the lawn's, so it comes up over the notes instead. */
@media (width >= 56rem) {
  main :global(.toasts) { --toasts-inset: auto auto 1rem 1rem }
}

@media (width < 56rem) {
  main { grid-template: "header" auto "play" auto "notes" 1fr / minmax(0, 1fr); padding: 0.75rem 0.5rem }
  .held { grid-template-rows: auto calc(1px * var(--play-height)) 1fr }
  header { padding-inline: 0.25rem }
  h1 { font-size: 1.3rem }

  /* On a phone that's held sideways, this leaves room beside the lawn to scroll by. */
  .play { position: static; justify-self: center; width: min(100%, max(var(--widest-play), 24rem)) }
}
