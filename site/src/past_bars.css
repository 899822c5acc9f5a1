.tiles { --tile-width: 14rem }
.scrapped { opacity: 0.35 }
