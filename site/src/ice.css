/* The rings are blue and green, so that neither team's stones get lost on them. */
.twelve-foot { fill: #4c9be8 }
.four-foot { fill: #52c7b2 }
.bare { fill: var(--ice) }
.lines { fill: none; stroke: var(--ink); stroke-width: 0.7; opacity: 0.35 }

.rim { fill: #39434f }
.granite { fill: #c3cad3 }
.cap { fill: var(--team) }
.handle { fill: var(--team); stroke: var(--team-dark); stroke-width: 1.1 }
.gleam { stroke: white; stroke-width: 1; stroke-linecap: round; opacity: 0.65 }

/* A veil keeps the team's color, where a see-through red stone would turn purple on the blue. */
.faded { fill: white; opacity: 0.45 }
