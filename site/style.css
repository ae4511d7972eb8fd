@import "stet/look";
@palette { color: #19b5c9 }

:root {
  color-scheme: dark;
  --radius: 12px;
  --font-heading: "Iowan Old Style", Palatino, Georgia, serif;
  --glass: rgb(3 26 48 / 0.74);
  --faint: #a9d3de;
  --gold: #ffd66b;
}

html, body { margin: 0; height: 100%; overflow: hidden; color: white; background: #05385a; }
main { user-select: none; -webkit-user-select: none; }
canvas { position: fixed; inset: 0; width: 100%; height: 100%; touch-action: none; }

.panel { position: fixed; background: var(--glass); border-radius: 16px; box-shadow: 0 2px 14px rgb(0 10 30 / 0.3); }
.notice { top: 45%; left: 50%; translate: -50%; padding: 1rem 1.5rem; }
.toasts { --toasts-inset: auto 1rem 5rem auto; }

.toolbar { bottom: 12px; left: 50%; translate: -50%; display: flex; align-items: center; gap: 2px; padding: 6px; white-space: nowrap; }
.toolbar .segmented { background: none; border: none; }
.toolbar button { color: var(--faint); }
.toolbar button[aria-pressed="true"] { color: #04283f; background: #bff3f7; }
