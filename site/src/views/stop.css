.stop {
  gap: 1.25rem;
  width: min(48rem, 100%);
  margin: 2rem auto;
  padding: clamp(1rem, 3vw, 2rem);
  border-top: 4px solid var(--off);
  outline: none;
}

.stop h2 {
  display: flex;
  align-items: center;
  gap: 0.5rem;
  margin-bottom: 0.4rem;
  color: var(--off);
  font-size: 1.7rem;
}

ul { display: grid; gap: 0.5rem; margin: 0; padding: 0; list-style: none; }

li {
  display: flex;
  flex-wrap: wrap;
  align-items: center;
  justify-content: space-between;
  gap: 0.5rem 1rem;
  margin: 0;
  padding: 0.875rem 1rem;
  border-radius: 8px;
  background: color-mix(in oklab, var(--off) 8%, transparent);
  overflow-wrap: anywhere;
}

form { display: flex; flex-flow: row wrap; align-items: center; gap: 0.5rem; }
input { width: 12rem; }

.more { display: grid; gap: 0.25rem; }
.more .names { max-height: 10rem; overflow-y: auto; overflow-wrap: anywhere; }
