@import "stet/look";
@palette { color: #b8741a; gray: warm }

:root {
  --ink: #3a2a20;
  --paper: rgb(255 250 238 / 0.9);
  --banana: #ffd83a;
  --font-heading: Georgia, "Iowan Old Style", serif;
}

html, body { margin: 0; height: 100%; overflow: hidden; background: #2c6a44; }
main { color: var(--ink); font-size: 13px; line-height: 1.35; }
canvas { position: fixed; inset: 0; width: 100%; height: 100%; touch-action: none; cursor: pointer; }

.panel { background: var(--paper); border-radius: 12px; box-shadow: 0 2px 10px rgb(20 30 50 / 0.25); }
.no-gpu { position: fixed; top: 45%; left: 50%; translate: -50%; padding: 1rem; font-size: 1rem; }
.toasts { --toasts-inset: auto 1rem 6rem auto; }

/* The toolbar lies over the hedge. Only its buttons take taps from the terrace. */
.toolbar {
  position: fixed; inset: auto 0 6px; display: grid; gap: 3px; justify-items: center;
  pointer-events: none;
}
.hint { margin: 0 8px; color: white; text-align: center; text-shadow: 0 1px 3px #000, 0 0 8px #0008; }
.buttons { display: flex; flex-wrap: wrap; justify-content: center; padding: 3px; margin: 0 6px; pointer-events: auto; }
.buttons button {
  display: grid; justify-items: center; gap: 1px; width: 62px; padding: 4px 0 2px;
  border-radius: 9px; color: inherit; font-size: 11px; cursor: pointer;
}
.buttons button:hover { background: rgb(255 216 58 / 0.35); }
.buttons button[aria-pressed="true"] { background: var(--banana); }
.buttons svg { width: 20px; height: 20px; }
@media (min-width: 760px) { .buttons .apart { margin-left: 16px; } }
