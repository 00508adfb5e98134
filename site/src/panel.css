.panel {
  display: flex;
  flex-direction: column;
  gap: 1.1rem;
  padding: 0.7rem min(1.4rem, 4vw) 0;
  overflow-y: auto;
}

section { display: grid; gap: 0.6rem; }
h2 { margin: 0; font-size: inherit; font-weight: 600; }

.patterns { display: grid; grid-template-columns: repeat(4, 1fr); gap: 0.5rem 0.25rem; }

.patterns button {
  display: grid;
  justify-items: center;
  gap: 0.15rem;
  padding: 0;
  font-size: 0.8rem;
}

.disc {
  display: grid;
  place-items: center;
  width: 3.3rem;
  height: 3.3rem;
  border: 3px solid #e2bd7e;
  border-radius: 50%;
  background: #860f28;
  color: #faecc8;
  font-size: 1.4rem;
  transition: rotate 0.3s, scale 0.15s;
}

.disc path { fill: none; stroke: currentColor; stroke-width: 75; stroke-linejoin: round; }
.patterns button:hover .disc { rotate: 20deg; scale: 1.07; }

.figures {
  display: grid;
  grid-template-columns: repeat(3, 1fr);
  margin: auto 0 0;
  padding-top: 0.8rem;
  border-top: 1px solid #e4d7bd;
  text-align: center;
}

.figures dt { font-size: 0.8rem; color: var(--muted-foreground); }
.figures dd { margin: 0; font: 600 1.35rem var(--font-heading); white-space: nowrap; }

.narrowed { margin: -0.4rem 0 0; font-size: 0.85rem; color: var(--primary-text); }

/* These stay in reach when the card has to scroll. */
.finish {
  position: sticky;
  bottom: 0;
  display: grid;
  grid-template-columns: 1fr auto;
  gap: 0.5rem;
  margin-top: -0.6rem;
  padding: 0.6rem 0 0.9rem;
  background: var(--paper);
}

.finish :global(button) { height: 2.8rem; }
