@import "stet/look";
@import "./phone.css";

/* A dim workshop, lit by the torch. Tempering colors are easiest to read in the dark. */
@palette { color: #f59a3c; gray: warm }

:root { --font-heading: "Iowan Old Style", Charter, Georgia, "Liberation Serif", serif }

.list > li:has(> .avatar) { align-items: center; gap: 0.75rem }
main.flow section { border-top-color: var(--border) }

/* These can hold a name. It wraps, and is cut off if it's all one letter to the browser. */
h1, h2, p, td.wrap, .list > li > div, .tile, .holds-name, dialog button { min-width: 0; overflow-wrap: anywhere; overflow-x: clip }
.holds-name, dialog button { max-width: 100%; height: auto; white-space: normal }
td.wrap { max-width: 8rem } /* It still gets a share of any room that's left. */

/* The standings have six columns to fit on a phone, or beside the moves. */
.standings :is(th, td) { padding-inline: 0.3125rem }
.standings th, .standings th * { white-space: normal }

.account { display: flex; align-items: center; gap: 0.5rem; color: inherit; text-decoration: none }
.account .wide-only { max-width: 12rem; overflow: hidden; text-overflow: ellipsis; white-space: nowrap }

.sign-in { width: 100%; max-width: 24rem; margin-inline: auto }
.signed-out { visibility: hidden }
.sign-in-again { width: 26rem; border: 0; background: none; box-shadow: none }
.sign-in-again[open] { display: grid; gap: 1rem }
.sign-in-again > .row { order: -1 }
.sign-in-again::backdrop { background: var(--background) }
fieldset[name=code] { display: contents }

/* The tempering colors, each with a color for the text on it. */
.temper-bare { --temper: #b9c0c6; --on-temper: #16191c }
.temper-straw { --temper: #e6c66b; --on-temper: #2a1f00 }
.temper-brown { --temper: #96562a; --on-temper: #fff }
.temper-purple { --temper: #84439f; --on-temper: #fff }
.temper-blue { --temper: #2b62c9; --on-temper: #fff }
.temper-gray { --temper: #565c61; --on-temper: #fff }

:root {
  --polish: repeating-linear-gradient(#fff1 0 1px, #0000 1px 3px), linear-gradient(#fff6, #fff1 22%, #0000 55%, #0005);
}

/* A bar that has been heated from one end, for decoration. */
.blank-bar {
  height: 4.5rem;
  border-radius: 8px;
  background: var(--polish), linear-gradient(90deg, #b9c0c6 8%, #e6c66b 30%, #96562a 52%, #84439f 72%, #2b62c9 92%);
  box-shadow: 0 10px 18px -8px #000;
}

/* Of Torch and Quench. phone.css adds this to the room that it keeps for them. */
:root { --move-button-height: 2.75rem }

.bench { display: grid; grid-template-columns: minmax(0, 1fr); gap: 1rem }
.bench > header { display: flex; flex-wrap: wrap; align-items: center; justify-content: space-between; gap: 0.75rem 1.5rem }
.bench > header > *, .tile > * { min-width: 0 }
.bench:focus { outline: none }
.bench h2 { font: 700 1.75rem/1.2 var(--font-heading) }
.bench.your-turn { border-color: var(--primary); box-shadow: 0 0 2.5rem -1rem var(--primary) }

/* A grid of cards, each of which is one big link. */
.tiles { display: grid; grid-template-columns: repeat(auto-fill, minmax(min(var(--tile-width, 19rem), 100%), 1fr)); gap: 1rem; padding: 0; list-style: none }
.tile { position: relative; display: grid; gap: 0.5rem; align-content: start; margin: 0 }
.tile h3 { font: 700 1.25rem var(--font-heading) }
.tile:hover { border-color: var(--primary) }
.tile a { color: inherit; text-decoration: none }
.tile a::after { content: ""; position: absolute; inset: 0 }
