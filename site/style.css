@import "stet/look";
@palette { color: #f0b46c; gray: cool }

:root { color-scheme: dark; --font-size: 14px; --font-heading: "Iowan Old Style", Palatino, Georgia, serif; }
html, body { margin: 0; height: 100%; overflow: hidden; background: #0a0b16; }

main { position: fixed; inset: 0; display: grid; grid-template-columns: 240px 1fr; }
aside { display: flex; flex-direction: column; gap: 1.1rem; padding: 1.25rem 0.75rem 1rem 1.25rem; overflow-y: auto; }
h1 { font-size: 1.6rem; font-style: italic; font-weight: 400; line-height: 1.1; color: #f6e3c5; }
hgroup p { margin-top: 0.5rem; }

.stage { position: relative; min-width: 0; min-height: 0; }
.stage canvas { position: absolute; inset: 0; width: 100%; height: 100%; touch-action: none; }
.stage > p { position: absolute; inset: 45% 0 auto; text-align: center; }

.tools { display: grid; grid-template-columns: 1fr 1fr; gap: 0.4rem; }
.tools button { justify-content: start; }
.tools button[aria-pressed="true"] { background: var(--primary); color: var(--primary-foreground); }
.hint { min-height: 4.5em; margin-top: -0.5rem; color: var(--muted-foreground); }

aside section { padding-top: 0.8rem; border-top: 1px solid var(--border); }
aside h2 { margin-bottom: 0.3rem; font-size: 1.1rem; font-weight: 400; color: #f6e3c5; }
aside dl { display: block; margin: 0; }
aside dl div { display: flex; justify-content: space-between; gap: 0.5rem; }
aside dt { font-size: inherit; font-weight: 400; color: var(--muted-foreground); }
aside dd { margin: 0; font-variant-numeric: tabular-nums; }
