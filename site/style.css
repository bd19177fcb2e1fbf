@import "stet/look";

@palette { color: #4cc9f0; gray: cool }

:root {
  --font-size: 14px;
  --radius: 8px;
  --met: #6ee7a8;
  --missed: #ff8a8a;
  --unmeasured: #e3c58a;
}

.panel {
  display: grid;
  gap: 0.75rem;
  grid-template-columns: minmax(0, 1fr);
  padding: 1rem;
  border: 1px solid var(--border);
  border-radius: 12px;
  background: var(--card);
}

.panel h2 { margin: 0; font-size: 1.05rem }
.panel p { margin: 0 }
.hint { color: var(--muted-foreground); font-size: 0.8rem }
.met { color: var(--met) }
.missed { color: var(--missed) }

/* Each row of a page of results has a color, on the plot and off it. Their rings differ in size,
   so that all of them show when several are weakest at one spot. */
.trace-0 { --trace: #5ad1ff; --ring-size: 10px }
.trace-1 { --trace: #ffc857; --ring-size: 15px }
.trace-2 { --trace: #c4a1ff; --ring-size: 20px }
.trace-3 { --trace: #ff8fc7; --ring-size: 25px }
.trace-4 { --trace: #dfe7ee; --ring-size: 30px }
