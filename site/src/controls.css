/* On a phone these are pinned, and site/phone.css keeps room for them. */
.controls {
  display: flex;
  flex-wrap: wrap;
  align-items: center;
  justify-content: space-between;
  gap: 0.625rem 1.5rem;
  min-height: 4rem;
  padding-top: 0.875rem;
  border-top: 1px solid var(--border);
  background: var(--card);
}
.controls button { min-height: var(--move-button-height); padding-inline: 1.125rem; font-weight: 600 }
.quench:enabled { color: #0b3550; background: #bfeaff }
.quench:enabled:hover { background: #dcf4ff }

.controls p { margin: 0 }
.goals { font-weight: 600 }

.forecast { flex: 1 1 20rem }
.forecast ul { display: flex; flex-wrap: wrap; gap: 0 1.25rem; margin: 0; padding: 0; list-style: none }
.forecast li { margin: 0 }
.forecast li::before { content: ""; display: inline-block; width: 0.625rem; height: 0.625rem; margin-inline-end: 0.375rem; border-radius: 50%; background: var(--temper) }
