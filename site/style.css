@import "stet/look";

/* The colors of a shop floor: steel and ink, with a blue for the whole cell and a robot's orange for its parts. */
@palette { color: #1d5fb8; gray: cool; buttons: ink }

:root { --radius: 6px; --font-size: 15px }

.account-link { display: flex; gap: .5rem; align-items: center; color: inherit; text-decoration: none }

.sign-in { width: 100%; max-width: 24rem; margin-inline: auto }
.signed-out { visibility: hidden }
.sign-in-again { width: 26rem; border: 0; background: none; box-shadow: none }
.sign-in-again[open] { display: grid; gap: 1rem }
.sign-in-again > .row { order: -1 }
.sign-in-again::backdrop { background: var(--background) }
fieldset[name=code] { display: contents }
