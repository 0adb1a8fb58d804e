.welcome {
  display: grid;
  grid-template-columns: minmax(0, 34rem) 24rem;
  gap: 1.75rem 5rem;
  place-content: center;
  align-items: center;
  min-height: 100dvh;
  padding: 2rem 1.25rem;
}
.welcome > :global(.sign-in) { grid-area: 1 / 2 / span 2 }

.pitch { display: grid; gap: 1rem }
.pitch .muted { font-size: 1.1rem }
.name { display: flex; gap: .5rem; align-items: center; font-size: 1.1rem; font-weight: 700 }
h2 { margin: 0; font-size: clamp(1.75rem, 4vw, 2.6rem); line-height: 1.1; letter-spacing: -.03em }

figure { margin: 0; padding: 0; overflow: hidden }
figcaption { --gap: .5rem; margin: 0; padding: 1rem }
.scene { height: 9.5rem }

@media (width < 60rem) {
  .welcome { grid-template-columns: minmax(0, 26rem) }
  .welcome > :global(.sign-in) { grid-area: auto; max-width: none }
}
