@import "stet/look";

@palette { color: #2f4f8f; gray: warm }

:root {
  --serif: "STIX Two Text", "Iowan Old Style", Cambria, Georgia, "Liberation Serif", "DejaVu Serif", serif;
  --font-heading: var(--serif);
  --desk: light-dark(#f4f0e8, #171614);
  --paper: light-dark(#fffefb, #22211e);
  --rule: light-dark(#e3dccd, #3b3933);
  --lift: 0 1px 2px rgb(60 40 0 / 6%), 0 10px 30px -12px rgb(60 40 0 / 18%);

  /* Each role that a variable can have has one color, all through the page. */
  --arbitrary: light-dark(#1f5fbf, #8ab8ff);
  --chosen: light-dark(#b8420f, #ffa577);
  --obtained: light-dark(#17734a, #74d6a4);
  --logic: light-dark(#6b3fa0, #c9a8f5);

  --gap-ink: light-dark(#7a5200, #f2cf7a);
  --gap-edge: light-dark(#d9a62e, #94742a);
  --gap-fill: light-dark(#fff6dc, #322b19);
}

html, body { background: var(--desk) }
h2, h3 { font-family: var(--serif) }
p { margin: 0 }

/* Mathematics */

var { font-family: var(--serif) }
var[data-role="arbitrary"] { color: var(--arbitrary); font-weight: 600 }
var[data-role="chosen"] { color: var(--chosen); font-weight: 600 }
var[data-role="obtained"] { color: var(--obtained); font-weight: 600 }
.is-short { white-space: nowrap }
.logic { color: var(--logic) }
.unread { color: var(--muted-foreground) }

.paper {
  padding: 1.75rem 2.25rem 1.25rem;
  border: 1px solid var(--rule);
  border-radius: 4px;
  background: var(--paper);
  box-shadow: var(--lift);
  font: 1.15rem/1.5 var(--serif);
  overflow-wrap: anywhere;
}

/* A gap is drawn by whichever screen shows the sheet, so its rules are shared. */

.gap {
  display: block;
  flex-basis: 100%;
  margin-block: .2rem .15rem;
  padding: .35rem .7rem;
  border: 1px solid transparent;
  border-radius: 6px;
  background: color-mix(in srgb, var(--rule) 35%, transparent);
  color: inherit;
  font: inherit;
  text-align: start;
  white-space: pre-wrap;
}

.gap .is-short { white-space: inherit }

.gap.is-open {
  border: 1px dashed var(--gap-edge);
  background: var(--gap-fill);
  color: var(--gap-ink);
  font: .875rem/1.7 var(--font-sans);
}

.gap .tag { margin-inline-end: .3rem; font-size: .7rem; font-weight: 700; letter-spacing: .08em; text-transform: uppercase }
.gap.is-open var { font-size: 1.15em }

/* The bar along the top */

.bar { display: flex; align-items: center; gap: .4rem; max-width: 80rem; min-height: 4rem; margin-inline: auto; padding: .5rem 1.5rem }
.bar .name { display: flex; align-items: center; gap: .6rem; margin-inline-end: auto; color: inherit; font: 600 1.15rem/1.1 var(--serif); text-decoration: none }
.bar .mark { padding: .35rem .4rem; border-radius: 6px; background: var(--foreground); color: var(--desk); font-size: .95rem; font-weight: 400 }
.bar .button { flex: none }

/* The adviser's card, whose questions are in several files */

.adviser { padding: 1.1rem 1.4rem 1.4rem; border: 1px solid var(--rule); border-radius: 12px; background: var(--paper); box-shadow: var(--lift); overflow-wrap: anywhere }
.adviser > form, .adviser > div { display: grid; grid-template-columns: minmax(0, 1fr); gap: .75rem }
.adviser h2 { margin: 0; font-size: 1.35rem; font-weight: 600; line-height: 1.2; outline: none; scroll-margin-top: 5rem }
.adviser blockquote { margin: 0; padding: .1rem 0 .1rem .9rem; border-inline-start: 3px solid var(--logic); color: inherit; font: 1.15rem/1.45 var(--serif) }
.adviser .hint { color: var(--muted-foreground); font-size: .85rem }
.adviser .math { font: 1.1rem/1.4 var(--serif) }
.adviser .buttons { display: flex; flex-wrap: wrap; gap: .5rem; margin-top: .2rem }

.stages { display: flex; gap: .4rem; margin: 0 0 1.1rem; padding: 0; list-style: none }
.stages li { flex: 1; margin: 0; padding-top: .35rem; border-top: 3px solid var(--rule); color: var(--muted-foreground); font-size: .75rem }
.stages .is-past { border-color: var(--obtained) }
.stages [aria-current] { border-color: var(--primary); color: inherit; font-weight: 600 }

@media (max-width: 40rem) {
  .bar { gap: 0; padding-inline: .75rem }
  .bar .name { font-size: .95rem }
  .adviser { padding-inline: 1rem }
  .paper { padding: 1.1rem 1rem .6rem; font-size: 1.05rem }
}

@media print {
  html, body { background: none }
  .bar { display: none }
  .paper { padding: 0; border: 0; box-shadow: none }
}
