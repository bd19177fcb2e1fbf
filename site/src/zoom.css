.zoom { display: grid; flex: 0 1 24rem; grid-template-columns: 1fr 7.5rem; align-items: center; gap: 0.75rem }
