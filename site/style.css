@import "stet/look";

/* The colors of a shop floor: steel and ink, with a blue for the whole cell and a robot's orange for its parts. */
@palette { color: #1d5fb8; gray: cool; buttons: ink }

:root {
  --radius: 6px;
  --font-size: 15px;
  --whole: light-dark(#1d5fb8, #74adf5);
  --parts: light-dark(#c2500a, #f79a52);
  --on-side: light-dark(#fff, #10151c);
  --scrap-stripes: repeating-linear-gradient(135deg, var(--input) 0 2px, var(--accent) 2px 6px);
}

/* Whatever belongs to one side takes that side's color from here. */
.for-whole { --side: var(--whole) }
.for-parts { --side: var(--parts) }

.account-link { display: flex; gap: .5rem; align-items: center; color: inherit; text-decoration: none }

/* Unsaved work whose form has gone, which is drawn under the screen. */
.shell > .draft { width: min(100% - 2rem, 51rem); margin: 0 auto 2rem }

.sign-in { width: 100%; max-width: 24rem; margin-inline: auto }
.signed-out { visibility: hidden }
.sign-in-again { width: 26rem; border: 0; background: none; box-shadow: none }
.sign-in-again[open] { display: grid; gap: 1rem }
.sign-in-again > .row { order: -1 }
.sign-in-again::backdrop { background: var(--background) }
fieldset[name=code] { display: contents }
