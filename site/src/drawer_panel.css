header { display: flex; align-items: center; justify-content: space-between; gap: 0.5rem }

ul { display: grid; gap: 0.4rem; margin: 0; padding: 0; list-style: none }
li { display: grid; grid-template-columns: minmax(0, 1fr) auto; align-items: center; gap: 0.4rem; margin: 0 }
.own { display: grid; line-height: 1.3; overflow-wrap: anywhere }
.own button { justify-self: start; text-align: start; white-space: normal }
