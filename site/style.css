@import "stet/look";

@palette { color: #e8a044; gray: warm }

html, body { margin: 0; height: 100%; overflow: hidden; background: #2a140c; }
:root { --font-size: 14px; --radius: 10px; }

canvas { position: fixed; inset: 0; width: 100%; height: 100%; touch-action: none; cursor: crosshair; }

.panel { padding: 6px; border-radius: 14px; color: #fbeedd; background: rgb(36 18 11 / 0.82); }
.no-gpu { position: fixed; margin: 1rem; padding: 1rem; }

/* Only the panels catch the pointer, so the ground can be clicked all round them. */
.toolbar { position: fixed; inset: auto 8px 8px; display: grid; justify-items: center; gap: 4px; pointer-events: none; }
.toolbar .panel { --gap: 6px; justify-content: center; pointer-events: auto; }
.toolbar .segmented { background: rgb(0 0 0 / 0.3); }
.toolbar [aria-pressed="true"] { color: #2a140c; background: #f0b868; }
.hint { margin: 0; text-align: center; color: #fbeedd; text-shadow: 0 1px 3px #2a140c, 0 0 8px #2a140c; }

.toasts { --toasts-inset: auto 1rem 6rem auto; }
.zoom { position: fixed; right: 0; bottom: 0; }

.portrait { width: min(26rem, 100%); padding-left: 14px; flex-wrap: nowrap; }
.portrait h2 { margin: 0; font-size: 1rem; }
.portrait p { margin: 0; }
.portrait small { font-weight: normal; color: #d9b894; }
