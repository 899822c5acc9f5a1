.verdict { display: grid; grid-template-columns: minmax(0, 1fr); gap: 0.375rem; overflow: hidden; scroll-margin-top: 5rem; text-align: center }
.verdict > * { margin-block: 0 }
.verdict h2 { font: 700 1.5rem/1.2 var(--font-heading) }
.verdict p { max-width: none; color: var(--muted-foreground) }

.won { padding-block: 2.25rem 1.75rem; border-color: #e6c66b; background: radial-gradient(30rem 11rem at top, #e6c66b38, #0000), var(--card); box-shadow: 0 0 3rem -1.25rem #e6c66b }
.won h2 { font-size: clamp(1.75rem, 5vw, 2.75rem); color: #f0d585 }

.trophy { position: relative; display: grid; place-content: center; justify-self: center; width: 4.5rem; height: 4.5rem; margin-bottom: 1.5rem; border-radius: 50%; color: #2a1f00; background: var(--polish), #e6c66b; animation: rise 0.7s ease-out }
.trophy :global(svg) { width: 2.5rem; height: 2.5rem }

/* Sparks fly off the trophy, and settle in a ring. */
.trophy i { position: absolute; inset: 0; margin: auto; width: 3px; height: 0.625rem; border-radius: 2px; background: #f0d585; transform: translateY(-3.125rem); animation: fly 1.2s ease-out 3 }
.trophy i:nth-child(even) { height: 0.375rem; background: #ffa94d; animation-duration: 0.9s }
@keyframes rise { from { opacity: 0; scale: 0.4 } }
@keyframes fly { from { opacity: 0; transform: translateY(-2rem) } 60% { opacity: 1; transform: translateY(-4.25rem) } }
@media (prefers-reduced-motion: reduce) { .trophy, .trophy i { animation: none } }
