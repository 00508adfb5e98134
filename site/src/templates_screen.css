.desk {
  display: flex;
  flex-wrap: wrap;
  justify-content: center;
  align-items: flex-start;
  align-content: flex-start;
  gap: 1.2rem;
  min-height: calc(100dvh - var(--masthead-height));
  padding: 1.2rem 0.8rem 3rem;
  background: var(--cloth);
}

.paper {
  width: min(100%, var(--row-width) + 3.5rem);
  padding: 1.5rem min(1.75rem, 3vw);
  border-radius: 3px;
  background: #fff;
  color: #33201a;
  box-shadow: 0 0.4rem 1.2rem rgb(0 0 0 / 0.3);
}

/* The plan stays beside the templates as they scroll, so it has to fit the window's height. */
.laying { flex: 1 1 24rem; max-width: max(24rem, 100dvh - 8rem); position: sticky; top: 1rem; }
.on-paper { display: none; }

h2 { margin: 0 0 0.3rem; font: 600 1.5rem var(--font-heading); }
section p { margin: 0 0 0.5rem; font-size: 0.9rem; }
.summary { font-weight: 600; }

@media print {
  .desk { display: block; min-height: 0; padding: 0; background: none; }
  .on-screen { display: none; }
  .on-paper { display: block; }
  .paper { width: var(--row-width); padding: 0; box-shadow: none; }
  .laying { position: static; max-width: none; margin-top: 8mm; break-inside: avoid; }
}
