.contest-table { max-width: 36rem }
