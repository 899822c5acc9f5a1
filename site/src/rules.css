.welcome { display: grid; grid-template-columns: repeat(auto-fit, minmax(min(21rem, 100%), 1fr)); align-items: center; gap: 2rem 3rem; padding-block: 1.5rem }
.welcome :global(.sign-in) { margin-inline: auto 0 }
.welcome hgroup { display: grid; gap: 1rem }
.welcome h1 {
  width: fit-content;
  font-size: clamp(2.25rem, 5.2vw, 4rem);
  line-height: 1.1;
  color: transparent;
  background: linear-gradient(90deg, #f0d585 10%, #d08a4f 40%, #b777d4 65%, #6b9cf5 92%) text;
}
.welcome p:not(.alert) { max-width: 32rem; font-size: 1.125rem }

.posted { display: flex; margin-inline: 0; padding: 0; overflow: hidden; border-radius: 8px; list-style: none; box-shadow: 0 10px 18px -8px #000 }
.posted li { flex: 1; display: grid; place-content: center; height: 5.5rem; margin: 0; font-size: min(1em, 4.25vw); text-align: center; color: var(--on-temper); background: var(--polish), var(--temper); box-shadow: inset -1px 0 #0005 }
.posted b { font: 700 clamp(min(0.9375rem, 4vw), 2.4vw, 1.5rem) var(--font-heading) }

.rules { margin-top: 2rem; display: grid; grid-template-columns: repeat(auto-fit, minmax(14rem, 1fr)); gap: 1.5rem 2rem }
.rules article { margin: 0; padding: 0 }
.rules h2 { display: flex; align-items: center; gap: 0.5rem; margin-bottom: 0.5rem; color: var(--primary-text) }
