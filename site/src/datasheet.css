.datasheet h2 { color: var(--trace) }
.datasheet h2, .typed { overflow-wrap: anywhere }

ul { display: grid; gap: 0.3rem; margin: 0; padding: 0; list-style: none }
li { display: flex; align-items: center; gap: 0.4rem; margin: 0 }
li > :last-child { margin-left: auto; text-align: end }
li [role="img"] { display: flex }

.checks, .tolerance { padding-top: 0.75rem; border-top: 1px solid var(--border) }

.degrees { display: flex; align-items: center; gap: 1px; margin-top: 0.4rem }
.degrees span { padding-inline: 0.2rem }
.degrees i { flex: 1; height: 10px; border-radius: 1px; background: #ffffff26 }
.degrees .works { background: var(--met) }
.degrees .current { height: 18px; outline: 1px solid var(--foreground) }
