.tiles { --tile-width: 14rem }
