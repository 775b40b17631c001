svg { display: block; width: 100%; max-height: 5.5rem }

text { fill: var(--muted-foreground); font-size: 10px }
.unknown { fill: var(--amber); font-size: 18px; font-weight: 700 }

.sand { stroke: #ae6c24; stroke-width: 3 }
.plumb { stroke: var(--muted-foreground); stroke-dasharray: 2 3 }
.beam { fill: rgb(127 231 220 / 0.1) }
.shadow { fill: black }
.ray { stroke: var(--signal) }
.thing { fill: var(--amber) }
.fish { fill: var(--signal) }
