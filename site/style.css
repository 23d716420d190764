@import "stet/look";

/* The colors are those of highland weaving. Indigo leads, so that red only ever means "renew". */
@palette { color: #35458f; gray: warm }

:root {
  --font-size: 16px;
  --spacing: 4.5px;
  --font-heading: "Iowan Old Style", Charter, "Noto Serif", "Liberation Serif", serif;
  --woven: repeating-linear-gradient(
    90deg,
    #a3283c 0 44px, #f3e3c3 44px 48px, #e09b2d 48px 62px, #1f6f6b 62px 84px,
    #27325f 84px 92px, #1f6f6b 92px 114px, #e09b2d 114px 128px, #f3e3c3 128px 132px
  );
}

h1, h2, h3 { overflow-wrap: anywhere }
h1 { font-size: clamp(1.6rem, 4vw, 2.1rem) }
h2 { font-family: var(--font-heading); font-size: 1.4rem }
h3 { font-size: 1.1rem }

.shell > header { background: var(--woven) top / 100% 5px no-repeat, var(--background) }
.language { margin-top: 2rem; text-align: center }
.account-link { display: flex; align-items: center; gap: 0.5rem; margin-inline-start: auto; color: inherit; text-decoration: none }

main section { padding-top: 0; border-top: 0 }
.columns { --column-width: 22rem }
.card.stack { gap: 0.75rem }
.card > .list:last-child > li:last-child { padding-bottom: 0 }
#folder .card > p { margin-bottom: 0 }
.cards { display: grid; grid-template-columns: repeat(auto-fill, minmax(min(100%, 20rem), 1fr)); gap: 1rem }
.cards > * { align-content: start }
.paper-label { display: grid; overflow-wrap: anywhere }

/* A list cuts a long line short, which would hide a paper's dates or the end of an address. */
.paper-label *, .uncut * { overflow: visible; white-space: normal; overflow-wrap: anywhere }
.wraps { flex-wrap: wrap }
.wraps > * { flex: 1 1 18rem }
.wraps > .own-line { flex-basis: 100% }
.as-typed { white-space: pre-line; overflow-wrap: anywhere }
footer > .apart { margin-inline-end: auto }

.sign-in { width: 100%; max-width: 24rem; margin-inline: auto }
.signed-out { visibility: hidden }
.sign-in-again { width: 26rem; border: 0; background: none; box-shadow: none }
.sign-in-again[open] { display: grid; gap: 1rem }
.sign-in-again > .row { order: -1 }
.sign-in-again::backdrop { background: var(--background) }
fieldset[name=code] { display: contents }

@media screen {
  .print-only { display: none }
}

@media print {
  .screen-only { display: none }
  .request-card { break-inside: avoid }
}
