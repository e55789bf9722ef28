/* The page is the silk mount around the painting, so its background matches the one in ink.stet. */
html, body { margin: 0; height: 100%; overflow: hidden; }
body { font: 17px/1.3 "Iowan Old Style", "Palatino Linotype", Palatino, Georgia, serif; color: #f3ead3; background: #202a38; }

main { position: fixed; inset: 0; display: grid; grid-template: minmax(50%, 1fr) auto / minmax(0, 1fr); }
.painting { position: relative; }
canvas { display: block; width: 100%; height: 100%; cursor: pointer; outline-offset: -2px; }
.cross { position: absolute; translate: -50% -50%; color: #211d1c; filter: drop-shadow(0 0 1px #fffbef) drop-shadow(0 0 1px #fffbef); pointer-events: none; }
.cross svg { display: block; width: 28px; height: 28px; }

/* The painting keeps every gesture, so an enlarged page could be lost behind it. Fingers can't enlarge the page, and if something else does, the browser gets them back. */
main * { touch-action: pan-y; }
canvas { touch-action: none; }
.enlarged * { touch-action: auto; }

/* It scrolls if it needs more than half of the window. */
footer { display: flex; align-items: safe center; gap: 0.6rem 1rem; padding: 0.2rem max(1rem, 3vw) 0.6rem; overflow-y: auto; overflow-anchor: none; scrollbar-width: thin; scrollbar-color: #9e8045 transparent; }
/* A phone hides the scroll bar, so a glow says that there's more. The end of the footer covers it. */
footer { background: linear-gradient(#202a38, #202a38) bottom / 100% 2rem no-repeat local, linear-gradient(transparent, #9e804588) bottom / 100% 0.6rem no-repeat; }
.stacked { display: grid; }
.stacked > * { grid-area: 1 / 1; align-self: end; }
.spacer { visibility: hidden; }
.words { flex: 1; min-width: 0; }
/* Where they scroll, the words show first, and not the room that's kept above them. */
.words > :not(.spacer) { position: sticky; bottom: 0; }
.words p { margin: 0; font-size: 1.15em; font-style: italic; }
.words small { font-size: 0.8em; color: #aab2bf; }
.words b { font-weight: normal; color: #e2c27c; white-space: nowrap; }

.controls { display: grid; gap: 0.4rem; }
.game { display: flex; flex-wrap: wrap; justify-content: center; align-items: center; gap: 0.4rem; }

/* Its size doesn't depend on what's in it, so that a game doesn't move the painting. */
.game dl { flex: 1 0 10em; contain: size; height: 2.15em; margin: 0; display: flex; justify-content: space-evenly; align-items: center; text-align: center; white-space: nowrap; line-height: 1.1; }
.game dt { font-size: 0.7em; color: #aab2bf; }
.game dd { margin: 0; color: #e2c27c; font-variant-numeric: lining-nums tabular-nums; }

.buttons { display: flex; flex-wrap: wrap; justify-content: center; gap: 0.4rem; }
button { display: flex; align-items: center; gap: 0.35em; padding: 0.5em 0.7em; border: 1px solid #9e804566; border-radius: 3px; font: inherit; font-size: 0.85em; color: inherit; background: none; white-space: nowrap; cursor: pointer; }
button:enabled:hover, button[aria-pressed="true"] { background: #9e804555; }
button:disabled { opacity: 0.45; cursor: default; }
button svg { width: 1.1em; height: 1.1em; color: #e2c27c; }

@media (max-width: 860px) {
  footer { flex-direction: column; text-align: center; }
}
