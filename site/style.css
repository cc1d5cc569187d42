@import "stet/look";
@palette { color: #f0b46c; gray: cool }

:root { color-scheme: dark; --font-size: 14px; --font-heading: "Iowan Old Style", Palatino, Georgia, serif; }
html, body { margin: 0; height: 100%; overflow: hidden; background: #0a0b16; }

main { position: fixed; inset: 0; background: #0a0b16; display: grid; grid-template-columns: 240px 1fr; }
aside { display: flex; flex-direction: column; gap: 1.1rem; padding: 1.25rem 0.75rem 1rem 1.25rem; overflow-y: auto; }
h1 { font-size: 1.6rem; font-style: italic; font-weight: 400; line-height: 1.1; color: #f6e3c5; }
hgroup p { margin-top: 0.5rem; }

.stage { position: relative; min-width: 0; min-height: 0; }
.stage canvas { position: absolute; inset: 0; width: 100%; height: 100%; touch-action: none; outline-offset: -2px; }
.stage > p { position: absolute; inset: 45% 0 auto; text-align: center; }

.ring, .ring-help { position: absolute; pointer-events: none; }
.ring { width: 18px; height: 18px; translate: -50% -50%; border: 2px solid white; border-radius: 50%; box-shadow: 0 0 0 2px #0a0b16; }
.ring.holding { background: var(--primary); }
.ring-help { top: 0.6rem; left: 0.6rem; padding: 0.3rem 0.7rem; border-radius: 0.4rem; background: #0a0b16d0; }

.tools { display: grid; grid-template-columns: 1fr 1fr; gap: 0.4rem; }
.tools button { justify-content: start; }
.tools button[aria-pressed="true"] { background: var(--primary); color: var(--primary-foreground); }
.boxes { margin: 0; align-self: center; padding-left: 0.4rem; color: var(--muted-foreground); font-variant-numeric: tabular-nums; }
.tools .put-back { grid-column: 1 / -1; justify-content: center; }
.hint { min-height: 4.5em; margin-top: -0.5rem; color: var(--muted-foreground); }

aside section { padding-top: 0.8rem; border-top: 1px solid var(--border); }
aside h2 { margin-bottom: 0.3rem; font-size: 1.1rem; font-weight: 400; color: #f6e3c5; }
aside dl { display: block; margin: 0; }
aside dl div { display: flex; justify-content: space-between; gap: 0.5rem; }
aside dt { font-size: inherit; font-weight: 400; color: var(--muted-foreground); }
aside dd { margin: 0; font-variant-numeric: tabular-nums; }

.followed { position: relative; }
.followed button { position: absolute; top: 0.6rem; right: 0; }
.followed p { min-height: 3em; margin: 0 0 0.2rem; }

.paces { margin-top: auto; flex: none; }
.paces button { flex: 1; }
.toasts { --toasts-inset: 1rem 1rem auto auto; }

/* A tall window has the panel below the house. */
@media (max-aspect-ratio: 1/1) {
  main { grid-template: 1fr auto / 1fr; }
  .stage { order: -1; }
  aside { display: grid; grid-template-columns: 1fr 1fr; align-content: start; gap: 0.6rem 1.2rem; height: 26.2rem; max-height: 50dvh; padding: 0.8rem 1rem; }
  hgroup, .tools, .hint, .paces { grid-column: 1 / -1; }
  h1 { font-size: 1.3rem; }
  hgroup p { display: none; }
  /* Four tools share the first row, and all that's about boxes has the second. */
  .tools { grid-template-columns: repeat(12, minmax(0, 1fr)); }
  .tools button { grid-column: span 3; justify-content: center; gap: 0.25rem; padding-inline: 0; font-size: min(1em, 3.75vw); }
  .tools .put-back { grid-column: span 4; }
  .boxes { grid-column: span 5; padding: 0; text-align: center; }
  .hint { min-height: 3em; margin-top: 0; }
  .paces { grid-row: 4; }
}
