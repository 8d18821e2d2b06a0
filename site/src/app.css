main {
  /* The picture is as large as the window's height allows. */
  --picture-width: calc((100dvh - 6.25rem) * 900 / 752);

  display: grid;
  grid-template: "header play" auto "notes play" 1fr / 21rem minmax(0, max(var(--picture-width), 30rem));
  justify-content: center;
  gap: 1rem 1.75rem;
  min-height: 100dvh;
  padding: 1rem 1.25rem;
}

header { grid-area: header; display: grid; gap: 0.5rem }
h1, h2, p { margin: 0 }
h1 { font-size: 1.65rem; line-height: 1.2; color: var(--primary-text) }
h2 { font-size: 1.2rem }
nav { display: flex; flex-wrap: wrap; gap: 0.375rem; margin-block: 0.125rem 0.5rem }
.story { color: var(--muted-foreground) }

/* The longest wording has room from the start, so that the lawn can't jump in the middle of a drag. */
.finding { min-height: 2lh; margin-top: -0.5rem; font-weight: 600 }

.notes { grid-area: notes; display: grid; gap: 0.75rem; align-content: start }

.play { container-type: inline-size; grid-area: play; position: sticky; top: 1rem; align-self: start; display: grid; gap: 0.75rem }
.stage { position: relative }
.frame { overflow: hidden; border-radius: 1rem; box-shadow: 0 6px 24px #2f3d1a38 }

@media (width < 56rem) {
  main { grid-template: "header" auto "play" auto "notes" 1fr / minmax(0, 1fr); padding: 0.75rem 0.5rem }
  header { padding-inline: 0.25rem }
  h1 { font-size: 1.3rem }

  /* On a phone that's held sideways, this leaves room beside the lawn to scroll by. */
  .play { position: static; justify-self: center; width: min(100%, max(var(--picture-width), 24rem)) }
}
