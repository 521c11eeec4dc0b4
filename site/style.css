@import "stet/look";

/* Thundercloud blue, on the warm grays of stubble. The build works out the other colors from these. */
@palette { color: #24507f; gray: warm }

:root { --font-heading: Charter, "Bitstream Charter", "Iowan Old Style", Georgia, serif }

/* Signing in */
.doorway {
  display: grid;
  align-content: center;
  min-height: 100dvh;
  background: linear-gradient(#b9c8d8, #f3eee0 72%, #e3c46f 72%, #c99b3c);
}
@media (prefers-color-scheme: dark) {
  .doorway { background: linear-gradient(#111a26, #252a30 72%, #4a3d1a 72%, #2c240f) }
}
.sign-in { width: 100%; max-width: 24rem; margin-inline: auto }
.signed-out { visibility: hidden }
.sign-in-again { width: 26rem; border: 0; background: none; box-shadow: none }
.sign-in-again[open] { display: grid; gap: 1rem }
.sign-in-again > .row { order: -1 }
.sign-in-again::backdrop { background: var(--background) }
fieldset[name=code] { display: contents }

/* Shared by several screens */
.account-link { color: inherit; text-decoration: none }
.short-form { max-width: 30rem }
.field-pair { display: grid; grid-template-columns: 1fr 1fr; gap: 0.75rem }
