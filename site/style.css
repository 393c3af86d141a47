@import "stet/look";

@palette { color: #2f5484; gray: warm }

:root {
  --font-heading: Charter, "Iowan Old Style", Georgia, serif;
  --font-size: 15px;
  --radius: 8px;
  --caution-background: color-mix(in oklab, #f5b83d 14%, var(--background));
}

main.reading { max-width: 56rem }
main { overflow-wrap: anywhere }
.prompt { display: flex; flex-wrap: wrap; align-items: center; justify-content: space-between; gap: .5rem 1rem }
p.alert { max-width: none }
.lines { display: grid; white-space: normal }
dialog { white-space: normal; text-align: start }
.prose { white-space: pre-wrap; line-height: 1.6 }
.with-aside { display: grid; grid-template-columns: minmax(0, 1fr); align-items: start; gap: 2rem }
@media (min-width: 56rem) { .with-aside { grid-template-columns: minmax(0, 1fr) 19rem } }

/* Typed text draws only in its own space, however many accents it has. The padding leaves room for
   ordinary ones, and for letters that lean out. Stet's messages and options take no markup, so each
   is clipped whole. */
bdi, .prose, .toast, .confirm h2, .form-error, #notices > *, [role=option] { overflow: clip }
bdi, .confirm h2 {
  padding-block: max(0em, (1.75em - 1lh) / 2);
  padding-block: round(up, max(0em, (1.75em - 1lh) / 2), 1px);  /* which keeps it on the line */
}
bdi {
  display: inline-block;
  max-width: calc(100% + .3em);
  margin-inline: -.15em;
  padding-inline: .15em;
  text-decoration: inherit;
  text-overflow: inherit;
}
.prose { position: relative; left: -.15em; padding: .2em .15em }

/* Signing in */
.doorway { display: grid; gap: 1.5rem; width: min(25rem, 100% - 2rem); margin: 12vh auto 2rem }
.doorway h1 { font-size: 1.3rem }
.wordmark { display: grid; justify-items: center; gap: .5rem; font: 600 1.6rem var(--font-heading); text-align: center }
.wordmark svg { width: 3rem; height: 3rem; color: var(--primary-text) }
.sign-in-again .doorway { width: 100%; margin: 0 }
.signed-out { visibility: hidden }
.sign-in-again { width: 26rem; border: 0; background: none; box-shadow: none }
.sign-in-again[open] { display: grid; gap: 1rem }
.sign-in-again > .row { order: -1 }
.sign-in-again::backdrop { background: var(--background) }

/* Forms */
fieldset.bare { display: contents }
.picker { display: grid; gap: .375rem }
.picker > span { font-weight: 500 }

/* The tabs and the search box above a list */
.toolbar { display: flex; flex-wrap: wrap; align-items: center; justify-content: space-between; gap: .75rem }
.toolbar [role=tablist] { flex-wrap: wrap; row-gap: .25rem }
.toolbar input { flex: 1 1 10rem; max-width: 16rem }

/* A tie's record is never cut short, so on a phone its badge and button go below it. */
.list small { white-space: normal }
.ties > li { flex-wrap: wrap }
.ties > li > div { flex: 1 1 18rem }
