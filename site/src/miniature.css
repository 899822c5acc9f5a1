.miniature { display: flex; height: 1.75rem; overflow: hidden; border-radius: 4px; background: var(--polish), #3a3f43 }
.miniature i { flex: 1; background: var(--polish), var(--temper); box-shadow: inset -1px 0 #0005 }
