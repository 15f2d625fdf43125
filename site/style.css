@import "stet/look";
@palette { color: #d9482b; gray: warm }

:root { --radius: 12px; --font-heading: Georgia, "Iowan Old Style", serif; }
html, body { margin: 0; height: 100%; overflow: hidden; background: #7db4e6; }
#beach { position: fixed; inset: 0; width: 100%; height: 100%; touch-action: none; cursor: crosshair; }

.panel {
  border-radius: 16px;
  background: rgb(255 250 238 / 0.9);
  color: #4a3420;
  box-shadow: 0 2px 12px rgb(30 20 10 / 0.2);
  pointer-events: auto;
}

.notice { position: fixed; top: 45%; left: 50%; translate: -50%; padding: 1rem 1.5rem; }

.dock {
  position: fixed;
  inset: auto 6px 10px;
  display: grid;
  grid-template: "hint hint" "tools history" / minmax(0, 36rem) auto;
  place-content: center;
  align-items: end;
  gap: 6px;
  pointer-events: none;
  user-select: none;
}

.hint { grid-area: hint; margin: 0; color: #fff6e3; font-size: 0.9rem; text-align: center; text-shadow: 0 1px 4px #2a1a0c; }

.note { grid-area: hint; justify-self: center; display: flex; align-items: center; gap: 12px; padding: 5px 5px 5px 14px; font-size: 0.9rem; }
.note p { margin: 0; }
.note button { flex: none; }

.tools { grid-area: tools; display: flex; padding: 5px; }
.history { grid-area: history; display: flex; width: 7rem; padding: 5px; }
:is(.tools, .history) button { flex: 1; flex-direction: column; gap: 2px; min-width: 0; height: auto; padding: 7px 0 4px; color: inherit; font-size: 0.75rem; }
:is(.tools, .history) svg { width: 22px; height: 22px; }
.panel button[aria-pressed="true"] { background: var(--primary); color: var(--primary-foreground); }

.toasts { --toasts-inset: auto 1rem 7.5rem auto; }

.conditions { position: fixed; top: 12px; left: 12px; width: 13.5rem; padding: 10px 14px; pointer-events: none; user-select: none; }
.conditions h1 { margin: 0 0 4px; color: inherit; font-size: 1.15rem; font-style: italic; }
.conditions ul { margin: 0; padding: 0; list-style: none; font-size: 0.82rem; font-variant-numeric: tabular-nums; }
.conditions li { display: flex; align-items: center; gap: 8px; margin: 0; white-space: nowrap; }
.conditions svg { flex: none; color: var(--primary); }

.corner { position: fixed; top: 12px; right: 12px; display: grid; justify-items: end; gap: 10px; pointer-events: none; user-select: none; }

.buttons { display: flex; gap: 6px; }
.options { display: flex; gap: 2px; padding: 4px; }
.options button { color: inherit; }

.legend { margin: 0; padding: 8px 12px; list-style: none; font-size: 0.8rem; }
.legend li::before { content: "●"; margin-right: 6px; }
.legend .dry::before { color: #ec5a3c; }
.legend .damp::before { color: #9cc850; }
.legend .soaked::before { color: #2f4fb8; }

.postcard {
  display: block;
  width: 11rem;
  padding: 6px 6px 2px;
  border-radius: 4px;
  background: #fffaee;
  color: #4a3420;
  box-shadow: 0 2px 12px rgb(30 20 10 / 0.3);
  font: italic 0.85rem/1.7 var(--font-heading);
  text-align: center;
  pointer-events: auto;
}

.postcard canvas, .keepsake canvas { display: block; width: 100%; }
.keepsake { width: min(46rem, 94vw); max-width: none; pointer-events: auto; }
.keepsake canvas { border-radius: 6px; }

@media (width < 640px), (height < 500px) {
  .conditions { top: 6px; left: 6px; width: auto; padding: 6px 10px; }
  .conditions h1 { margin: 0; font-size: 0.9rem; }
  .conditions ul, .postcard, .hint, .note { font-size: 0.7rem; }
  .corner { top: 6px; right: 6px; }
  .postcard { width: 8rem; }
  :is(.tools, .history) button { padding-top: 4px; font-size: 0.65rem; }
  :is(.tools, .history) svg { width: 18px; height: 18px; }
}

@media (width < 640px) {
  .dock { grid-template: "hint history" "tools tools" / minmax(0, 1fr) auto; }
  .toasts { --toasts-inset: auto 1rem 9rem auto; }
  .buttons { flex-direction: column; align-items: end; }
}

/* A finger needs this much room. */
@media (width < 640px), (pointer: coarse) {
  .options { gap: 0; padding: 2px; }
  :is(.options, .history, .note) button { min-width: 44px; min-height: 44px; }
}
