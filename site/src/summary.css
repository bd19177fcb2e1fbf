.advice { color: var(--muted-foreground) }
.advice button { margin: 0.15rem 0 0.15rem 0.4rem }
