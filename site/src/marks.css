.mine { flex: none; padding: 0 0.35rem; font-size: 0.7rem; line-height: 1.3 }
.not-measured { display: block; color: var(--unmeasured); font-size: 0.75rem; white-space: nowrap }
