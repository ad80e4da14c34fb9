.laps { font-size: 1.25rem }
