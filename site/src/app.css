main {
  display: flex;
  flex-direction: column;
  gap: 0.875rem;
  max-width: 96rem;
  margin-inline: auto;
  padding: 1.125rem clamp(0.75rem, 2vw, 2rem) 3rem;
}

.masthead { display: flex; flex-wrap: wrap; align-items: center; justify-content: space-between; gap: 0.75rem 2rem; }
h1 { font-size: 1.9rem; }

.stage { display: grid; grid-template-columns: 22.5rem minmax(0, 1fr) 19.5rem; gap: 0.875rem; }
