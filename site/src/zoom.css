.zoom {
  display: grid;
  flex: 0 1 22rem;
  grid-template-columns: auto 1fr 7.5rem;
  align-items: center;
  gap: 0.6rem;
}
