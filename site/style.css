@import "stet/look";

@palette { color: #b4530a; gray: warm }

:root {
  --radius: 0.7rem;
  --font-size: 15px;
  --font-heading: "Iowan Old Style", "Palatino Linotype", Palatino, Georgia, serif;
  --background: light-dark(#fffbf3, #191613);
  --carton: light-dark(#f0e4cd, #2b251e);
  --carton-cup: light-dark(#fbf4e6, #37302a);
}

h1 { font-size: 2.1rem }
h2 { font-size: 1.45rem }
h3 { font-size: 1.3rem }
h2, h3 { font-family: var(--font-heading) }
h1, h2, h3, p, li, blockquote { overflow-wrap: anywhere }
.brand { font-family: var(--font-heading); font-size: 1.3rem }
.account-name { max-width: 12rem; overflow: hidden; text-overflow: ellipsis }

/* Signing in */
.welcome {
  --egg-width: 4rem;
  display: grid;
  grid-template-columns: repeat(auto-fit, minmax(min(20rem, 100%), 1fr));
  gap: 2rem 4rem;
  place-content: center;
  align-items: center;
  max-width: 60rem;
  min-height: 100dvh;
  margin-inline: auto;
  padding: 1.5rem;
}
.welcome h1 { font-size: clamp(2.2rem, 6vw, 3.4rem); line-height: 1.05 }
.lead { font-size: 1.15rem }
.sign-in { width: 100%; max-width: 24rem; margin-inline: auto }
.signed-out { visibility: hidden }
.sign-in-again { width: 26rem; border: 0; background: none; box-shadow: none }
.sign-in-again[open] { display: grid; gap: 1rem }
.sign-in-again > .row { order: -1 }
.sign-in-again::backdrop { background: var(--background) }
fieldset[name=code] { display: contents }

/* Parts that several screens use */
.cards { display: grid; grid-template-columns: repeat(auto-fill, minmax(min(19rem, 100%), 1fr)); gap: 1rem; padding: 0; list-style: none }
.cards > li { margin: 0 }
.roomy { gap: 2rem }
.pair { display: grid; grid-template-columns: repeat(auto-fit, minmax(min(11rem, 100%), 1fr)); gap: 1rem }
main:has(> .reading) { max-width: 48rem }
.reading .cards { --egg-width: 2.3rem; grid-template-columns: minmax(0, 1fr) }
.columns { --column-width: 21rem; align-items: start }
blockquote { margin: 0; padding: 0; border: 0; font-style: italic; white-space: pre-line }
.requests > li { flex-wrap: wrap }
.requests > li > div { flex: 1 1 14rem }
.requests .row { margin-inline-start: auto }
.booking { margin: 0.2rem 0 0 }
.list small { white-space: normal }
.lines { display: grid; grid-template-columns: 1fr; gap: 0.6rem; margin: 0 }
.lines > div { display: flex; justify-content: space-between; gap: 1rem }
.lines dt { color: inherit; font: inherit }
.lines dd { margin: 0; font-variant-numeric: tabular-nums; white-space: nowrap }
main section { border-top: 0; padding-top: 0 }
progress { width: 100% }
.empty { --egg-width: 3rem }
.stats { margin-bottom: 1.75rem }
[role=combobox] { width: 100% }

/* Stet puts a message after an egg that someone else has changed. */
.tray > :not(.cup) { grid-column: 1 / -1 }

@media (width < 40rem) {
  .requests .row { width: 100%; justify-content: end }
}
