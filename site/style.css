@import "stet/look";

/* Thundercloud blue, on the warm grays of stubble. The build works out the other colors from these. */
@palette { color: #24507f; gray: warm }

:root { --font-heading: Charter, "Bitstream Charter", "Iowan Old Style", Georgia, serif }

/* Signing in */
.horizon {
  display: grid;
  align-content: center;
  min-height: 100dvh;
  background: linear-gradient(#b9c8d8, #f3eee0 72%, #e3c46f 72%, #c99b3c);
}
@media (prefers-color-scheme: dark) {
  .horizon { background: linear-gradient(#111a26, #252a30 72%, #4a3d1a 72%, #2c240f) }
}
.sign-in { width: 100%; max-width: 24rem; margin-inline: auto }
.signed-out { visibility: hidden }
.sign-in-again { width: 26rem; border: 0; background: none; box-shadow: none }
.sign-in-again[open] { display: grid; gap: 1rem }
.sign-in-again > .row { order: -1 }
.sign-in-again::backdrop { background: var(--background) }

/* Shared by several screens */
.account-link { color: inherit; text-decoration: none }
.refusal { max-width: 36rem; margin: 4rem auto; padding-inline: 1rem; text-align: center }
.short-form { max-width: 30rem }
.cards {
  display: grid;
  grid-template-columns: repeat(auto-fill, minmax(min(100%, 19rem), 1fr));
  gap: 1rem;
  padding: 0;
  list-style: none;
}
.cards > li { position: relative; display: flex; flex-direction: column; gap: 0.5rem; margin: 0 }
.cards > li:hover { border-color: var(--ring) }

/* A link that makes its whole card clickable */
.cover { color: inherit; text-decoration: none }
.cover::after { content: ""; position: absolute; inset: 0 }

.field-pair { display: grid; grid-template-columns: 1fr 1fr; gap: 0.75rem }

/* Losses go from standing straw to bare soil. The colors are the same in light and dark. */
.shade-0 { --shade: #fbf6dc; --on-shade: #2b2113 }
.shade-1 { --shade: #f9ecb4; --on-shade: #2b2113 }
.shade-2 { --shade: #f7dc8a; --on-shade: #2b2113 }
.shade-3 { --shade: #f4c662; --on-shade: #2b2113 }
.shade-4 { --shade: #efaa45; --on-shade: #2b2113 }
.shade-5 { --shade: #e48a33; --on-shade: #2b2113 }
.shade-6 { --shade: #bd5722; --on-shade: #fff }
.shade-7 { --shade: #a3401e; --on-shade: #fff }
.shade-8 { --shade: #832e1d; --on-shade: #fff }
.shade-9 { --shade: #63211b; --on-shade: #fff }
.shade-10 { --shade: #431718; --on-shade: #fff }

/* The rest of the map's colors */
:root { --small-step: #8fb4dc; --large-step: #1558c0 }
.blank { --shade: var(--muted) }
.taken { background-image: repeating-linear-gradient(135deg, #8887 0 1.5px, #0000 1.5px 6px) }
.territory-0 { --shade: #bfdcf5; --on-shade: #17202b }
.territory-1 { --shade: #f7d39b; --on-shade: #17202b }
.territory-2 { --shade: #bfe3bd; --on-shade: #17202b }
.territory-3 { --shade: #e6c6ec; --on-shade: #17202b }
.territory-4 { --shade: #f6bdb6; --on-shade: #17202b }
.territory-5 { --shade: #a9e3dd; --on-shade: #17202b }
.territory-6 { --shade: #ece79c; --on-shade: #17202b }
.territory-7 { --shade: #c9c8f3; --on-shade: #17202b }

.look-mark, .void-mark, .slip-mark {
  display: grid;
  place-items: center;
  width: 1.05rem;
  height: 1.05rem;
  border: 1px solid #fff;
  border-radius: 4px;
  background: #7b2fbf;
  color: #fff;
}
.look-mark.done { background: #1d7a46 }
.void-mark { background: #57534e }
.slip-mark { border-color: #2b2113; background: #ffd21f; color: #2b2113 }
.look-mark svg, .void-mark svg { width: 0.7rem; height: 0.7rem; stroke-width: 3 }
.slip-mark svg { width: 0.8rem; height: 0.8rem; stroke-width: 2.5 }

.loss-chip {
  display: inline-block;
  min-width: 3em;
  padding: 0.1em 0.4em;
  border-radius: 4px;
  background: var(--shade);
  color: var(--on-shade);
  font-weight: 600;
  font-variant-numeric: tabular-nums;
  text-align: center;
}
.loss-chip.large { padding-block: 0.4em; font-size: 1.4rem }
.note { overflow-wrap: anywhere; white-space: pre-line; font-style: italic }

/* On a phone a step is a card, on which each side needs a whole line. */
.step-table td.lower-side { grid-column: 1 / -1; flex-basis: 100% }
