@import "stet/look";

@palette { color: #a8482a; gray: warm; buttons: ink }

:root {
  --radius: 12px;
  --font-size: 16px;
  --spacing: 4.5px;
  --font-heading: "Iowan Old Style", Charter, Georgia, "DejaVu Serif", serif;
  --background: light-dark(#faf5ea, #1b1816);
  --card: light-dark(#fffefb, #27221f);
  --secondary: light-dark(#f2eada, #332c28);
  --border: light-dark(#e6ddcb, #3b342f);
  --sky: linear-gradient(light-dark(#cfe6f3, #1d2740), light-dark(#f1f6ee, #3a3f58));
  --hatching: repeating-linear-gradient(135deg, var(--border) 0 2px, transparent 2px 6px);
}

:root:has(:modal) { overflow: hidden; }

/* Two quick taps mustn't zoom the tablet, or press two different buttons. */
button { touch-action: manipulation; }
.ignores-taps button { pointer-events: none; }

h1, h2, h3 { margin: 0; }
h2 { font-family: var(--font-heading); font-size: 1.25rem; }
dialog.confirm h2 { margin-bottom: 1rem; }

section > header { display: flex; flex-wrap: wrap; align-items: center; justify-content: space-between; gap: 0.25rem 0.75rem; margin-bottom: 0.6rem; }
section > hgroup { max-width: 48rem; margin-block: 0.5rem 0.9rem; }

/* A button that stands apart from the others at the foot of a form. */
footer .aside { margin-inline-end: auto; }

/* On the right, Undo would appear under the finger that has just tapped a name. */
.toasts { --toasts-inset: auto auto 1rem 1rem; }

.pair { display: grid; grid-template-columns: repeat(2, minmax(0, 1fr)); gap: 0.75rem; align-items: start; }

.panel { border: 1px solid var(--border); border-radius: 16px; background: var(--card); }
.panel.padded { padding: 0.75rem 1.1rem; }
.panel tr { --row-background: var(--card); }
.panel thead th { background: var(--card); }
.alert { margin: 0; }

/* Each housemate has a color, which is dark enough for white text. */
.tint-0 { --tint: #2f66b8; }
.tint-1 { --tint: #14776e; }
.tint-2 { --tint: #b03a78; }
.tint-3 { --tint: #6d4cc0; }
.tint-4 { --tint: #7d5a2e; }
.tint-5 { --tint: #4f6272; }

[class*="tint-"] {
  --tint-pale: color-mix(in srgb, var(--tint) 14%, var(--card));
  --tint-text: light-dark(color-mix(in srgb, var(--tint) 85%, black), color-mix(in srgb, var(--tint) 45%, white));
}

/* So does each condition that a job or a room can be in. */
.is-fresh { --condition: #3f7a3a; --condition-text: light-dark(var(--condition), #8fc987); }
.is-due { --condition: #8f6a00; --condition-text: light-dark(var(--condition), #e6c25a); }
.is-slipping { --condition: #bd5210; --condition-text: light-dark(var(--condition), #f59e5e); }
.is-neglected { --condition: #b8232b; --condition-text: light-dark(var(--condition), #ff8a8a); }
