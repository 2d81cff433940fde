@import "stet/look";

/* Blue cloth, warm paper and a book face. */
@palette { color: #27476e; gray: warm }

:root {
  --font-heading: "Iowan Old Style", "Palatino Linotype", Palatino, Charter, Georgia, serif;
  --used: light-dark(#27476e, #8fb3e0);
  --over: light-dark(#b3372b, #f08a7e);
  --fits: light-dark(#3d7a52, #7fc398);
  --radius: 6px;
}

h2 { font-family: var(--font-heading); font-size: 1.3rem }
nav .badge { background: var(--primary); color: var(--primary-foreground) }
.columns { align-items: start }

.eyebrow { font: 600 0.75rem var(--font-sans); letter-spacing: 0.08em; text-transform: uppercase; color: var(--muted-foreground) }

.headword { font-family: var(--font-heading); font-size: 1.1em; font-weight: 700 }
.due { display: block; font-weight: 600; color: var(--over) }
.caveat { font-size: 0.8125rem; font-style: italic }
.form-dialog { width: 34rem }
.form-dialog > h2 { margin-bottom: 1rem }
.pair { display: grid; grid-template-columns: 1fr 1fr; gap: 1rem }

/* A report or a request, in a list. */
.list > .item { display: flex; flex-wrap: wrap; align-items: start; gap: 0.75rem 1.5rem; padding-block: 1rem }
.item > .body { display: grid; flex: 1 1 20rem; gap: 0.35rem; min-width: 0 }
.item > .row { flex: none; max-width: 100% }
.item p { margin: 0 }
.item h3 { font-size: 0.95rem }
.item h3 a { color: inherit }
.remark { margin: 0.25rem 0 0; padding-inline-start: 0.75rem; border-inline-start: 2px solid var(--border); color: inherit }
.remark p { font: italic 1rem/1.4 var(--font-heading); white-space: pre-line; overflow-wrap: anywhere }

/* What a gift or a split would leave each stretch with. */
.trade {
  display: grid;
  grid-template-columns: 1fr auto;
  gap: 0.5rem 1rem;
  align-items: center;
  padding: 0.75rem;
  border: 1px solid var(--border);
  border-radius: var(--radius);
}

.trade p { margin: 0 }
.item .trade { max-width: 38.5rem }

/* The drawings share these fills, so that each means the same everywhere. */
[class*="fill-"] { print-color-adjust: exact }
.fill-used { background: var(--used) }
.fill-coming { background: color-mix(in srgb, var(--used) 30%, var(--background)) }
.fill-free { background: var(--muted) }
.fill-over { background: repeating-linear-gradient(135deg, var(--over) 0 2px, color-mix(in srgb, var(--over) 25%, transparent) 2px 6px) }
.legend { display: flex; flex-wrap: wrap; gap: 0.25rem 1.25rem; font-size: 0.8125rem; color: var(--muted-foreground) }
.legend i { display: inline-block; width: 0.75rem; height: 0.75rem; margin-inline-end: 0.4rem; border: 1px solid var(--border); vertical-align: -0.1rem }

.welcome { display: grid; grid-template-columns: repeat(auto-fit, minmax(min(20rem, 100%), 1fr)); gap: 3rem; align-content: center; align-items: center; max-width: 58rem; min-height: 100dvh; margin-inline: auto; padding: 1.5rem }
.definition { display: grid; gap: 0.6rem; font: 1.2rem/1.5 var(--font-heading) }
.definition dfn { font-size: 3.5rem; font-style: normal; font-weight: 700; color: var(--primary-text) }

.sign-in { width: 100%; max-width: 24rem; margin-inline: auto }
.signed-out { visibility: hidden }
.sign-in-again { width: 26rem; border: 0; background: none; box-shadow: none }
.sign-in-again[open] { display: grid; gap: 1rem }
.sign-in-again > .row { order: -1 }
.sign-in-again::backdrop { background: var(--background) }
