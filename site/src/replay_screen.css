.scrubber {
  position: sticky;
  bottom: 0;
  z-index: 2;
  display: grid;
  grid-template-columns: auto 1fr auto;
  align-items: center;
  gap: 0.5rem 0.75rem;
  padding-block: 0.875rem 0.5rem;
  border-top: 1px solid var(--border);
  background: var(--card);
}
.scrubber p { grid-column: 1 / -1; max-width: none; text-align: center }
