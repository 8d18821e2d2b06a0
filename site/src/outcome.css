.outcome {
  display: flex;
  flex-wrap: wrap;
  align-items: center;
  gap: 0.5rem 1rem;
  padding: 0.65rem 1.1rem;
  border-radius: 0.9rem;
  background: var(--paper);
  animation: rise 0.35s ease-out;
}

p { flex: 1 1 auto; margin: 0 }
b { display: block; font: 700 1.25rem var(--font-heading) }
.why { display: block }
.award { display: flex; font-size: 1.6rem }

@keyframes rise { from { translate: 0 1rem; opacity: 0 } }

/* In a narrow window, every card goes below the picture. */
@media (width < 64rem) {
  .outcome { margin-top: 0.6rem; box-shadow: 0 1px 6px #0003 }
}

/* In a wide one it lies on the path, which is empty once everyone has a seat. */
@media (width >= 64rem) {
  .outcome { width: fit-content; margin-inline: auto; box-shadow: 0 4px 18px #0004 }

  /* Once play has stopped, the card is free to grow up over the lawn. */
  .over-picture { position: absolute; inset: auto 1rem 0.9rem }

  /* Those who were caught in the rain are still on the path, and shouldn't be hidden. */
  .soaked { bottom: 17% }

  /* While blankets can be moved, the card has just the part of the path that no pin can overhang.
     If it needs more room, it grows down past the picture. */
  .below-lawn {
    --pin-overhang: 24;
    --room: calc(100cqw * (var(--path-height) - var(--pin-overhang)) / var(--picture-width));

    display: grid;
    align-items: end;
    min-height: var(--room);
    margin-top: calc(-1 * var(--room));
    padding: 0 0.5rem clamp(0rem, var(--room) - 4rem, 0.9rem);
  }

  .below-lawn .outcome { position: relative; flex-wrap: nowrap }
  .below-lawn button { flex: none }

  @container (width < 46rem) {
    .below-lawn { align-items: center }
    .below-lawn .outcome { padding: 0.2rem 0.5rem 0.2rem 0.75rem; font-size: 0.8rem; line-height: 1.3 }
    .below-lawn b { font-size: 1rem }
  }
}

@media (prefers-reduced-motion: reduce) {
  .outcome { animation: none }
}
