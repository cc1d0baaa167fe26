h2, .stake { overflow-wrap: anywhere }
.stake { color: var(--foreground) }
