@import "stet/look";

@palette { color: #a3122f; gray: warm }

:root {
  --font-heading: "Iowan Old Style", "Palatino Linotype", Palatino, Georgia, serif;
  --radius: 10px;
  --paper: #fbf5e9;
  --cloth: #27505f;
  --masthead-height: 4rem;
}

.app { --muted: #efe4cd; --secondary: #efe4cd; min-height: 100dvh; background: var(--paper); }

.masthead {
  display: flex;
  align-items: center;
  justify-content: space-between;
  gap: 0 1.5rem;
  min-height: var(--masthead-height);
  padding: 0 1.5rem;
}

.masthead hgroup { display: flex; flex-direction: row; align-items: baseline; gap: 1rem; }
.masthead h1 { margin: 0; font-size: 1.6rem; color: var(--primary-text); white-space: nowrap; }
.masthead p { margin: 0; font: italic 1rem var(--font-heading); color: var(--muted-foreground); }

.workbench {
  display: grid;
  grid-template: minmax(0, 1fr) / minmax(0, 1fr) 22rem;
  height: calc(100dvh - var(--masthead-height));
}

/* Toasts go over the cloth, where they don't cover the buttons. */
.toasts { --toasts-inset: auto auto 1rem 1rem; }

/* A setting has its name and its value on one line, and its slider below. */
.setting { display: grid; grid-template-columns: 1fr auto; gap: 0.1rem 1rem; }
.setting span { grid-area: 1 / 1; font-weight: 600; }
.setting output { grid-area: 1 / 2; color: var(--muted-foreground); font-weight: normal; }
.setting input { grid-column: 1 / -1; width: 100%; margin: 0; }

.masthead [role="tablist"] { flex: none; border: 0; box-shadow: none; }
.masthead [role="tab"] { display: flex; align-items: center; gap: 0.4rem; }
.app [role="tabpanel"] { display: block; margin: 0; padding: 0; }

@media (max-width: 54rem) {
  :root { --masthead-height: 3.2rem; }
  .masthead { gap: 0 0.6rem; padding: 0 0.8rem; }
  .masthead h1 { font-size: min(1.6rem, 5vw); }
  .masthead p { display: none; }
  .workbench { grid-template-columns: minmax(0, 1fr) 19rem; }
}

/* On a phone, the pie stays in view while the settings scroll below it. */
@media (max-width: 54rem) and (orientation: portrait) {
  .workbench { grid-template: min(100vw, 58dvh) minmax(0, 1fr) / minmax(0, 1fr); }
}

@media (max-width: 26rem) {
  .masthead [role="tab"] svg { display: none; }
}

/* These margins leave room for a 180 mm row on both A4 and Letter, so nothing is shrunk to fit. */
@page { margin: 14mm; }

@media print {
  .app { min-height: 0; background: none; }
  .masthead, .toasts { display: none; }
}
