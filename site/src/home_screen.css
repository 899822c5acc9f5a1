.workshop-cards {
  display: grid;
  grid-template-columns: repeat(auto-fill, minmax(min(19rem, 100%), 1fr));
  gap: 1rem;
  padding: 0;
  list-style: none;
}

.workshop-card { position: relative; display: grid; gap: 0.5rem; align-content: start }
.workshop-card:hover { border-color: var(--primary) }
.workshop-card a { color: inherit; text-decoration: none; overflow-wrap: anywhere }

/* The whole card is the link. */
.workshop-card a::after { content: ""; position: absolute; inset: 0 }
