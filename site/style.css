@import "stet/look";
@import "./styles/compare.css";
@import "./styles/decision.css";
@import "./styles/diagram.css";
@import "./styles/report.css";

@palette { color: #14535c; buttons: ink }

/* Color is kept for the liquids, for danger, and for the highlighter that marks a difference. */
:root {
  --raw: light-dark(#ee9417, #f5a93c);
  --pasteurized: light-dark(#2fa9e8, #55bdf2);
  --cleaning: light-dark(#7b3fd0, #a678ee);
  --alarm: light-dark(#d31f2f, #ff5d68);
  --safe: light-dark(#17794a, #58cf94);
  --highlighter: light-dark(#fdee7c, #5f5617);
  --ink: light-dark(#1b2b30, #e4edee);
  --steel: light-dark(#93a3a8, #5d7076);
  --paper: light-dark(#fffefb, #131c1f);
  --desk: light-dark(#f2f1ec, #0b1113);
}

[data-fluid="raw"], [data-role="raw"] { --fluid: var(--raw) }
[data-fluid="pasteurized"], [data-role="product"], [data-role="filler"] { --fluid: var(--pasteurized) }
[data-fluid="cleaning"], [data-role="cleaning"] { --fluid: var(--cleaning) }

body { background: var(--desk) }
:where(.app) :where(p, h2, h3, ul, ol, li) { margin-block: 0 }
.app { display: flex; flex-direction: column; min-height: 100dvh }

.top-bar {
  display: flex;
  flex-wrap: wrap;
  align-items: center;
  gap: 0 0.75rem;
  padding: 0 1.25rem;
  min-height: 3.5rem;
  background: var(--paper);
  border-bottom: 1px solid var(--border);
}

.top-bar > svg { width: 1.75rem; height: 1.75rem; color: var(--pasteurized) }
.top-bar hgroup { display: block; min-width: 0 }
.top-bar h1 { font-size: 1.05rem; line-height: 1.2 }
.top-bar hgroup p { margin: 0; font-size: 0.8rem; line-height: 1.2 }

.top-bar [role="tablist"] { align-self: stretch; margin: 0 0 0 2rem; border: 0; box-shadow: none }
.top-bar [role="tab"] { height: auto }
[role="tabpanel"] { margin: 0; padding: 0 }
.tools { display: flex; margin-inline-start: auto }
.app > .alert { margin: 0.75rem 1.25rem 0 }

/* A white sheet on the desk, with a heading along its top. */
.sheet {
  display: flex;
  flex-direction: column;
  min-width: 0;
  background: var(--paper);
  border: 1px solid var(--border);
  border-radius: 10px;
}

.sheet > header { display: flex; align-items: center; gap: 0.6rem; min-height: 2.6rem; padding: 0.3rem 0.5rem 0 0.9rem }
.sheet > header h3 { font-size: 1rem; white-space: nowrap }
.sheet > header p { flex: 1; min-width: 0; overflow: hidden; color: var(--muted-foreground); font-size: 0.875rem; text-overflow: ellipsis; white-space: nowrap }
