.invitation { padding: 0.75rem 1rem; border: 1px dashed var(--input); border-radius: var(--radius) }
.invitation p { display: grid }
.invitation code { padding: 0; background: none; font-size: 1.25rem; letter-spacing: 0.08em; user-select: all }
.toolmakers { max-width: 36rem }
