.advice { color: var(--muted-foreground) }
.advice button { margin: 0.15rem 0 0.15rem 0.4rem }

.echo { display: grid; align-items: center; padding-inline: 1rem; font-weight: 600; line-height: 1.3 }
.echo p { grid-area: 1 / 1; margin: 0 }
.longest { visibility: hidden }
