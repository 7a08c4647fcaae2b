@import "stet/look";

@palette { color: #6a4be0; gray: cool }

/* Each color means one thing everywhere. Amber is now, pink is the value being followed, teal is
   what fed it, and red is a breakpoint. */
:root {
  --font-size: 14px;
  --mono: ui-monospace, "SF Mono", "Cascadia Mono", Menlo, Consolas, "DejaVu Sans Mono", monospace;
  --now: light-dark(#a85f00, #ffc24b);
  --now-soft: light-dark(#fff2cf, #3d3115);
  --followed: light-dark(#be1a6c, #ff8cc3);
  --followed-soft: light-dark(#ffe6f1, #451b31);
  --fed: light-dark(#037068, #55e0cd);
  --fed-soft: light-dark(#d2f6ef, #113c38);
  --breakpoint: light-dark(#dc2f35, #ff6b6b);
  --code-keyword: light-dark(#6a3fd6, #bba6ff);
  --code-number: light-dark(#0b62c4, #82bdff);
  --code-string: light-dark(#3d7a12, #a9dc76);
}

body { margin: 0 }

code { font-family: var(--mono) }

/* A titled part of the page, whose body scrolls. */
.panel {
  display: flex;
  flex-direction: column;
  height: 100%;
  min-width: 0;

  > header { display: flex; align-items: center; gap: 8px; min-height: 40px; padding: 4px 14px; flex: none }
  > header small { color: var(--muted-foreground) }
  h2 { margin: 0; font-size: 11px; font-weight: 700; letter-spacing: 0.08em; text-transform: uppercase; white-space: nowrap }
}

.panel-body { position: relative; flex: 1; min-height: 0; overflow: auto; padding: 2px 14px 12px }

.note { margin: 0; color: var(--muted-foreground); font-size: 13px }

/* A quiet button that asks why a line did or didn't run. */
.question { flex: none; width: auto; min-width: 28px; min-height: 0; padding: 0 6px; border-radius: 6px; color: var(--primary-text); font: 12px/23px var(--font-sans); white-space: nowrap; cursor: pointer }
.question:hover { background: var(--followed-soft); color: var(--followed) }
