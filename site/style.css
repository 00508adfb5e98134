@import "stet/look";

@palette { color: #a3122f; gray: warm }

:root {
  --font-heading: "Iowan Old Style", "Palatino Linotype", Palatino, Georgia, serif;
  --radius: 10px;
  --paper: #fbf5e9;
  --cloth: #27505f;
  --masthead-height: 4rem;
}

.app { min-height: 100dvh; background: var(--paper); }

.masthead {
  display: flex;
  align-items: center;
  justify-content: space-between;
  gap: 0 1.5rem;
  min-height: var(--masthead-height);
  padding: 0 1.5rem;
}

.masthead hgroup { display: flex; flex-direction: row; align-items: baseline; gap: 1rem; }
.masthead h1 { margin: 0; font-size: 1.6rem; color: var(--primary-text); white-space: nowrap; }
.masthead p { margin: 0; font: italic 1rem var(--font-heading); color: var(--muted-foreground); }

/* The pie sits on a gingham cloth. */
.stage {
  --check: rgb(255 255 255 / 0.055) 0 50%, transparent 0;
  position: relative;
  display: grid;
  place-items: center;
  container-type: size;
  height: calc(100dvh - var(--masthead-height));
  overflow: hidden;
  background:
    linear-gradient(0deg, var(--check)) center / 72px 72px,
    linear-gradient(90deg, var(--check)) center / 72px 72px,
    var(--cloth);
}

.board { position: relative; width: 98cqmin; aspect-ratio: 1; }
.board > svg { position: absolute; inset: 0; width: 100%; height: 100%; }

.board::before {
  content: "";
  position: absolute;
  inset: 1.8%;
  border-radius: 50%;
  box-shadow: 0.4rem 0.9rem 2rem rgb(0 0 0 / 0.45);
}
