@import "stet/look";
@import "./styles/figure.css";
@import "./styles/manual.css";
@import "./styles/print.css";

@palette { color: #b5440f; gray: cool; buttons: ink }

/* By day the page is a workshop manual, and by night a blueprint. */
:root {
  --radius: 4px;
  --font-heading: "Avenir Next Condensed", "Roboto Condensed", "Arial Narrow", "Liberation Sans Narrow", sans-serif-condensed, sans-serif;
  --background: light-dark(#f4f0e6, #0f1b29);
  --paper: light-dark(#fffdf8, #16283c);
  --ink: light-dark(#1e2226, #e2ecf6);
  --rule: light-dark(#d8d1c0, #31485f);
  --yellow: #ffcb2e;
  --on-yellow: #1e2226;
  --lit: light-dark(#ffe488, #6b5a17);
  --stuck: light-dark(#f6c3b8, #71302f);
  --alarm: light-dark(#b92d14, #ff9783);
}

[data-soil="food"] { --soil: light-dark(#c23a2b, #ff8575) }
[data-soil="grease"] { --soil: light-dark(#a85f00, #f5a63b) }
[data-soil="mold"] { --soil: light-dark(#2f7a37, #74d47e) }
[data-soil="slime"] { --soil: light-dark(#c92f86, #ff86c8) }
[data-soil="scale"] { --soil: light-dark(#0f7fa6, #62d0f5) }
[data-soil="dust"] { --soil: light-dark(#687080, #b4bccb) }
[data-soil="pests"] { --soil: light-dark(#6c3cb5, #bd9bff) }

@media screen {
  :root:has(:modal) { overflow: hidden }
}

h1, h2, h3 { margin: 0; font-family: var(--font-heading); font-weight: 700; letter-spacing: 0 }
p { margin: 0 }

.eyebrow {
  color: var(--muted-foreground);
  font: 700 0.72rem / 1.4 var(--font-sans);
  letter-spacing: 0.07em;
  text-transform: uppercase;
}

.tags { display: flex; margin: 0; padding: 0; flex-wrap: wrap; gap: 0.2rem 0.8rem; font-size: 0.82rem }
.tag { display: flex; margin: 0; align-items: center; gap: 0.3em; white-space: nowrap }
.risk[data-risk="high"] { color: var(--alarm); font-weight: 700 }
.swatch { flex: none; width: 0.8em; height: 0.8em; background: var(--soil); border-radius: 60% 40% 55% 45% }

.own-icon {
  flex: none;
  width: 1.1em;
  height: 1.1em;
  fill: none;
  stroke: currentColor;
  stroke-width: 2;
  stroke-linecap: round;
  stroke-linejoin: round;
}

.lacking { color: var(--alarm); font-size: 0.85rem }
.toolbar { display: flex; flex-wrap: wrap; align-items: center; gap: 0.5rem }

/* This covers its whole label, which is drawn in its place and has to be positioned. */
.unseen-radio { position: absolute; inset: 0; width: 100%; height: 100%; margin: 0; border-radius: 0; opacity: 0; cursor: pointer }
