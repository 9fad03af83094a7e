@import "stet/look";
@import "./styles/frame.css";
@import "./styles/compare.css";
@import "./styles/decision.css";
@import "./styles/diagram.css";
@import "./styles/loader.css";
@import "./styles/report.css";

@palette { color: #14535c; buttons: ink }

/* Color is kept for the liquids, for danger, and for the highlighter that marks a difference. */
:root {
  --raw: light-dark(#ee9417, #f5a93c);
  --pasteurized: light-dark(#2fa9e8, #55bdf2);
  --cleaning: light-dark(#7b3fd0, #a678ee);
  --alarm: light-dark(#d31f2f, #ff5d68);
  --safe: light-dark(#17794a, #58cf94);
  --highlighter: light-dark(#fdee7c, #5f5617);
  --ink: light-dark(#1b2b30, #e4edee);
  --steel: light-dark(#93a3a8, #5d7076);
  --paper: light-dark(#fffefb, #131c1f);
  --desk: light-dark(#f2f1ec, #0b1113);
}

[data-fluid="raw"], [data-held="raw"], [data-role="raw"] { --fluid: var(--raw) }

[data-fluid="pasteurized"], [data-role="product"], [data-role="filler"] {
  --fluid: var(--pasteurized);
}

[data-fluid="cleaning"], [data-held="cleaning"], [data-role="cleaning"], [data-role="rinse"] {
  --fluid: var(--cleaning);
}
