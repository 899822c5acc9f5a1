.tiles { --tile-width: 14rem }
.miniature { display: flex; height: 1.5rem; overflow: hidden; border-radius: 4px }
.miniature.scrapped { opacity: 0.35 }
.miniature i { flex: 1; background: var(--polish), var(--temper); box-shadow: inset -1px 0 #0005 }
