.laps { font-size: 1.25rem }
.buttons { display: flex; justify-content: end; gap: .5rem }
