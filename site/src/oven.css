.timer { position: absolute; top: 0.8rem; right: 0.8rem; pointer-events: none; }

.timer p {
  display: grid;
  margin: 0;
  padding: 0.45rem 0.9rem;
  border-radius: var(--radius);
  background: rgb(24 8 2 / 0.75);
  color: #ffd591;
  font: 600 1rem var(--font-heading);
}

.timer span { font: 0.85rem var(--font-sans); font-variant-numeric: tabular-nums; }

.steam { position: absolute; inset: 0; pointer-events: none; }

.steam span {
  position: absolute;
  top: 25%;
  width: 12%;
  height: 42%;
  background: radial-gradient(closest-side, rgb(255 255 255 / 0.4), transparent);
  opacity: 0;
  animation: rise 4.5s ease-out 4;
}

@keyframes rise {
  from { transform: translateY(25%) skewX(10deg) scale(0.6); }
  35% { opacity: 1; }
  to { transform: translateY(-70%) skewX(-14deg) scale(1.7, 1.2); }
}

@media (prefers-reduced-motion: reduce) {
  .steam { display: none; }
}

/* On a phone, this has to fit in the corner that the dish leaves. */
@media (max-width: 40rem) {
  .timer { top: 0.4rem; right: 0.4rem; }
  .timer p { max-width: 5.4rem; padding: 0.2rem 0.45rem; font-size: 0.8rem; line-height: 1.15; text-align: right; }
  .timer span { font-size: 0.7rem; }
}
