.moves { max-width: 36rem; max-height: 19rem; margin: 0; padding: 0; overflow-y: auto; list-style: none }
li { display: flex; align-items: center; gap: 0.625rem; margin: 0; padding: 0.375rem 0.5rem 0.375rem 0 }
li span { flex: 1 }
li small { white-space: nowrap }
.torch { color: var(--primary-text) }
.quench { color: #bfeaff }
