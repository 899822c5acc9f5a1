/* The bar lies across a wide screen, with each gauge rising from its steel. site/phone.css
   stands it on end. */
.steel-bar { display: flex; --rise: column-reverse }
.section, .bands { display: grid; grid-template: "gauge" 12.5rem "steel" 5rem "tag" auto / minmax(0, 1fr); align-items: stretch; gap: 0.625rem; padding-block: 0.625rem }
.section { position: relative; flex: 1 1 0; min-width: 0; border-radius: var(--radius); font-weight: 400 }
.section:has(input) { cursor: pointer }
.section:has(input):hover { background: #ffffff0a }
.section.aimed, .section.aimed:has(input):hover { background: #f59a3c22; box-shadow: inset 0 0 0 1px var(--primary) }
.section:has(:focus-visible) { outline: 2px solid var(--ring); outline-offset: 2px }
.section input { position: absolute }

.gauge { grid-area: gauge }
.gauge, .band { display: flex; flex-direction: var(--rise) }
.section .gauge { width: min(2.75rem, 60%); justify-self: center }
.band { flex-basis: 0; min-width: 0; min-height: 0; border-radius: 4px }
.band.goal { outline: 2px solid var(--foreground); outline-offset: 0 }
.band i { flex: 1; margin: 1.5px; border-radius: 2px; background: var(--temper); opacity: 0.2; transition: opacity 0.4s }
.band i.reached { opacity: 1 }
.band i.coming { opacity: 1; background: color-mix(in srgb, var(--temper) 45%, #0000); box-shadow: inset 0 0 0 1.5px #ffb05c }

.bands { grid-template-columns: auto; padding-inline-end: 0.875rem; font-size: 0.8125rem; white-space: nowrap }
.bands .band { flex-direction: row; align-items: center; justify-content: space-between; gap: 0.75rem; margin-block: 1px; padding-inline-start: 0.5rem; border-radius: 0; border-inline-start: 4px solid var(--temper) }
.bands .number { color: var(--muted-foreground) }

.steel {
  grid-area: steel;
  position: relative;
  display: grid;
  place-content: center;
  text-align: center;
  line-height: 1.15;
  color: var(--on-temper);
  background-color: var(--temper);
  background-image: var(--polish);
  box-shadow: inset -1px 0 #0005, inset 1px 0 #fff2, 0 10px 18px -8px #000;
  transition: background-color 0.9s, color 0.9s;
}
.section:first-of-type .steel { border-start-start-radius: 8px; border-end-start-radius: 8px }
.section:last-of-type .steel { border-start-end-radius: 8px; border-end-end-radius: 8px }
.heat { font: 700 1.875rem/1.1 var(--font-heading); font-variant-numeric: lining-nums }
.color { font-size: 0.8125rem; font-weight: 600 }
.steel.quenched { box-shadow: inset 0 0 0 2px #bfeaff, inset 0 0 0 3px #0006, 0 10px 18px -8px #000 }
.steel.torched { animation: flare 1.4s ease-out }
@keyframes flare { from { filter: brightness(1.7); box-shadow: 0 0 2.5rem 0.5rem #ff8a2a; z-index: 1 } }
@media (prefers-reduced-motion: reduce) { .steel.torched { animation: none } }

.seal { position: absolute; inset: -0.5rem 0.25rem auto auto; display: grid; place-content: center; width: 1.5rem; height: 1.5rem; border-radius: 50%; color: #0b3550; background: #bfeaff; box-shadow: 0 1px 4px #0008 }
.seal.flame { color: #4a1c00; background: #ffa94d }
.seal :global(svg), .wanted :global(svg) { width: 0.875rem; height: 0.875rem; flex: none }

.tag { grid-area: tag; display: grid; justify-items: center; align-content: start; gap: 0.375rem; min-width: 0; padding-inline: 0.25rem }
.owner { display: flex; max-width: 100%; overflow: hidden; white-space: nowrap; font-size: 0.875rem }
.cut-short { overflow: hidden; text-overflow: ellipsis }
.namesake { flex: none; white-space: pre }
.owner b { color: var(--muted-foreground); font-weight: 400 }
.yours .owner { color: var(--primary-text); font-weight: 700 }
.wanted { display: flex; align-items: center; gap: 0.1875rem; padding: 0.125rem 0.4375rem; border-radius: 1rem; font-size: 0.75rem; font-weight: 600; color: var(--on-temper); background: var(--temper) }
.wanted.missed { color: var(--muted-foreground); background: none; box-shadow: inset 0 0 0 1.5px var(--temper) }
.wanted.secret { color: var(--muted-foreground); background: none; outline: 1px dashed var(--input); outline-offset: -1px; font-weight: 400 }
