section.screens { grid-template-columns: repeat(2, minmax(0, 1fr)); column-gap: 1rem }
.screen { display: grid; grid-template-columns: minmax(0, 1fr); align-content: start; gap: 0.4rem }
