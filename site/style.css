@import "stet/look";
@palette { color: #d9482b; gray: warm }

:root { --radius: 12px; --font-heading: Georgia, "Iowan Old Style", serif; }
html, body { margin: 0; height: 100%; overflow: hidden; background: #7db4e6; }
canvas { position: fixed; inset: 0; width: 100%; height: 100%; touch-action: none; cursor: crosshair; }

.panel {
  border-radius: 16px;
  background: rgb(255 250 238 / 0.9);
  color: #4a3420;
  box-shadow: 0 2px 12px rgb(30 20 10 / 0.2);
  pointer-events: auto;
}

.notice { position: fixed; top: 45%; left: 50%; translate: -50%; padding: 1rem 1.5rem; }

.dock {
  position: fixed;
  inset: auto 6px 10px;
  display: grid;
  justify-items: center;
  gap: 6px;
  pointer-events: none;
  user-select: none;
}

.hint { margin: 0; color: #fff6e3; font-size: 0.9rem; text-align: center; text-shadow: 0 1px 4px #2a1a0c; }

.tools { display: flex; width: min(100%, 36rem); padding: 5px; }
.tools button { flex: 1; flex-direction: column; gap: 2px; min-width: 0; height: auto; padding: 7px 0 4px; color: inherit; font-size: 0.75rem; }
.tools svg { width: 22px; height: 22px; }
.panel button[aria-pressed="true"] { background: var(--primary); color: var(--primary-foreground); }

.toasts { --toasts-inset: auto 1rem 7.5rem auto; }
