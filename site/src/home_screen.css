.ways-in { margin-top: 2.5rem }
