.map-frame { max-height: 82dvh; overflow: auto; isolation: isolate; scroll-padding: 3rem }

.map {
  display: grid;
  grid-template-columns: 1.5rem repeat(var(--columns), minmax(3.25rem, 5rem));
  gap: 2px;
  min-width: min-content;
}

/* The letters and numbers stay in view as a large map scrolls. */
.ruler {
  position: sticky;
  z-index: 3;
  display: grid;
  place-items: center;
  background: var(--background);
  box-shadow: 0 0 0 1px var(--background);
  color: var(--muted-foreground);
  font-size: 0.75rem;
  line-height: 1;
}
.ruler.top { top: 0; height: 1.4rem }
.ruler.left { left: 0 }
.ruler.top.left { z-index: 4 }

.plot { position: relative; aspect-ratio: 1 }
.faded { opacity: 0.25 }

.square {
  display: grid;
  place-content: center;
  gap: 0;
  width: 100%;
  height: 100%;
  padding: 0;
  border-radius: 3px;
  background-color: var(--shade);
  color: var(--on-shade);
  line-height: 1.15;
  text-align: center;
}
.square b { font-size: 1.05rem; font-variant-numeric: tabular-nums }
.square small { font-size: 0.625rem; color: inherit }
.square:hover { box-shadow: inset 0 0 0 2px var(--ring) }
.square[aria-pressed=true] {
  box-shadow: inset 0 0 0 3px var(--foreground), inset 0 0 0 5px var(--background);
}

/* A step is a bar in the gap between two squares, with its size on top. */
.step { --rail: var(--small-step); --thickness: 3px; border-radius: 2px; background: var(--rail) }
.step.large { --rail: var(--large-step); --thickness: 5px }
.step { position: absolute; z-index: 1; box-shadow: 0 0 0 1px #fff; pointer-events: none }
.step.east { inset: 1px auto 1px calc(100% + 1px); width: var(--thickness); translate: -50% 0 }
.step.south { inset: calc(100% + 1px) 1px auto; height: var(--thickness); translate: 0 -50% }
.step span {
  position: absolute;
  top: 50%;
  left: 50%;
  min-width: 1.15rem;
  padding-inline: 2px;
  border: 1px solid #fff;
  border-radius: 1rem;
  background: #dceafa;
  color: #123a73;
  font-size: 0.65rem;
  font-weight: 700;
  line-height: 1rem;
  text-align: center;
  translate: -50% -50%;
}
.step.large span { background: var(--rail); color: #fff }

.corner { position: absolute; top: 1px; z-index: 2; pointer-events: none }
.look-mark, .slip-mark { right: 1px }
.void-mark { left: 1px }

.map-frame.fitted { max-height: none }
.fitted .map { grid-template-columns: 1.5rem repeat(var(--columns), minmax(0, 2.25rem)); min-width: 0 }
.fitted .square { position: absolute; min-height: 0; overflow: hidden }
.fitted .square b { font-size: 0.7rem }
.fitted .square small, .fitted .step span { display: none }
.fitted .look-mark, .fitted .slip-mark { scale: 0.6; transform-origin: top right }
.fitted .void-mark { scale: 0.6; transform-origin: top left }
@media (max-width: 52rem) {
  .slip-mark { scale: 0.8; transform-origin: top right }
  .fitted .square b { display: none }
  .fitted .ruler { font-size: 0.55rem }
  .fitted .step { --thickness: 1px; box-shadow: none }
  .fitted .step.large { --thickness: 3px }
}
