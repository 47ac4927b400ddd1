.stars { display: flex; justify-content: center }
.stars svg { fill: #39435b; stroke: none }
.stars .earned { fill: var(--gold) }
