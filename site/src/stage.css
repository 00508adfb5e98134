/* The pie sits on a gingham cloth. */
.stage {
  --check: rgb(255 255 255 / 0.055) 0 50%, transparent 0;
  position: relative;
  display: grid;
  place-items: center;
  container-type: size;
  overflow: hidden;
  border-top-right-radius: 1.2rem;
  background:
    linear-gradient(0deg, var(--check)) center / 72px 72px,
    linear-gradient(90deg, var(--check)) center / 72px 72px,
    var(--cloth);
}

/* In the oven, the cloth gives way to a rack over a glowing element. */
.stage::before {
  content: "";
  position: absolute;
  inset: 0;
  background:
    linear-gradient(90deg, #170b07 0 2px, #8d6650 3px 5px, #170b07 6px 8px, transparent 0) center / 56px,
    radial-gradient(circle, #ff8a1f 30cqmin, #a52c05 58cqmin, #210b04 95cqmin);
  opacity: 0;
  transition: opacity 0.8s;
}

.in-oven::before { opacity: 1; }

.board { position: relative; width: 98cqmin; aspect-ratio: 1; }
.board > :global(svg) { position: absolute; inset: 0; width: 100%; height: 100%; }

.board::before {
  content: "";
  position: absolute;
  inset: 1.8%;
  border-radius: 50%;
  box-shadow: 0.4rem 0.9rem 2rem rgb(0 0 0 / 0.45);
}

.turned-over { fill: none; pointer-events: none; }
.halo { stroke: #fff; stroke-width: 30; }
.ring { stroke: #0b63e5; stroke-width: 18; }

@media print {
  .turned-over, .unfinished { display: none; }
}

.history { position: absolute; top: 0.8rem; left: 0.8rem; display: flex; gap: 0.4rem; }

/* Most pies are woven before this has had time to appear. */
.busy {
  position: absolute;
  margin: 0;
  padding: 0.4rem 1rem;
  border-radius: 2rem;
  background: var(--paper);
  pointer-events: none;
  animation: appear 0.2s 0.35s backwards;
}

.at-once { animation: none; }

@keyframes appear { from { opacity: 0; } }

@media (max-width: 54rem) {
  .stage { border-radius: 0; }
  .history { top: 0.4rem; left: 0.4rem; gap: 0.25rem; }
}
