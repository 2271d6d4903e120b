@import "stet/look";

@palette { color: #2f4f8f; gray: warm }

:root {
  --serif: "STIX Two Text", "Iowan Old Style", Cambria, Georgia, "Liberation Serif", "DejaVu Serif", serif;
  --font-heading: var(--serif);
  --desk: light-dark(#f4f0e8, #171614);
  --paper: light-dark(#fffefb, #22211e);
  --rule: light-dark(#e3dccd, #3b3933);
  --lift: 0 1px 2px rgb(60 40 0 / 6%), 0 10px 30px -12px rgb(60 40 0 / 18%);

  /* Each role that a variable can have has one color, all through the page. */
  --arbitrary: light-dark(#1f5fbf, #8ab8ff);
  --chosen: light-dark(#b8420f, #ffa577);
  --obtained: light-dark(#17734a, #74d6a4);
  --logic: light-dark(#6b3fa0, #c9a8f5);

  --gap-ink: light-dark(#7a5200, #f2cf7a);
  --gap-edge: light-dark(#d9a62e, #94742a);
  --gap-fill: light-dark(#fff6dc, #322b19);
}

body { background: var(--desk) }

/* Mathematics */

var { font-family: var(--serif) }
var[data-role="arbitrary"] { color: var(--arbitrary); font-weight: 600 }
var[data-role="chosen"] { color: var(--chosen); font-weight: 600 }
var[data-role="obtained"] { color: var(--obtained); font-weight: 600 }
.logic { color: var(--logic) }
.unread { color: var(--muted-foreground) }

/* A gap is drawn by whichever screen shows the sheet, so its rules are shared. */

.gap {
  display: block;
  flex-basis: 100%;
  margin-block: .2rem .15rem;
  padding: .35rem .7rem;
  border: 1px solid transparent;
  border-radius: 6px;
  background: color-mix(in srgb, var(--rule) 35%, transparent);
  color: inherit;
  font: inherit;
  text-align: start;
  white-space: pre-wrap;
}

.gap.is-open {
  border: 1px dashed var(--gap-edge);
  background: var(--gap-fill);
  color: var(--gap-ink);
  font: .875rem/1.7 var(--font-sans);
}

.gap .tag { margin-inline-end: .3rem; font-size: .7rem; font-weight: 700; letter-spacing: .08em; text-transform: uppercase }
.gap.is-open var { font-size: 1.15em }
