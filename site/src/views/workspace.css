main { display: grid; grid-template: auto auto auto minmax(0, 1fr) / minmax(0, 1fr); height: 100% }

.tabs { margin: 0; padding-inline: 1rem }
.tab-panel { position: relative; margin: 0; padding: 0; overflow: auto }
