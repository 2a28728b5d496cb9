@import "stet/look";
@import "./calendar.css";
@import "./booking.css";

/* Pasture green on warm grays. `stet doc PAGE-PARTS.look` has the other settings, and the classes. */
@palette { color: #3d6b35; gray: warm }

:root {
  --grass: #6fa03c;
  --radius: 0.625rem;
  --font-heading: "Iowan Old Style", "Palatino Linotype", Palatino, Georgia, serif;
}

.brand { font-family: var(--font-heading); font-size: 1.2rem }
.account-link { color: inherit; text-decoration: none }

.welcome {
  display: grid;
  grid-template-columns: repeat(auto-fit, minmax(min(20rem, 100%), 26rem));
  place-content: center;
  align-items: center;
  gap: 2rem 4rem;
  min-height: 100dvh;
  padding: 1.5rem;
  background:
    radial-gradient(90% 26% at 18% 100%, color-mix(in srgb, var(--grass) 50%, var(--background)) 99%, transparent 100%),
    radial-gradient(80% 34% at 88% 100%, color-mix(in srgb, var(--grass) 24%, var(--background)) 99%, transparent 100%);
}
.welcome h1 { font-size: 2.6rem; line-height: 1.1 }
.welcome .brand { display: flex; align-items: center; gap: 0.5rem; color: var(--primary-text) }

.sign-in { width: 100%; max-width: 24rem; margin-inline: auto }
.signed-out { visibility: hidden }
.sign-in-again { width: 26rem; border: 0; background: none; box-shadow: none }
.sign-in-again[open] { display: grid; gap: 1rem }
.sign-in-again > .row { order: -1 }
.sign-in-again::backdrop { background: var(--background) }

.people > li { column-gap: 0.75rem }

.field { display: grid; gap: 0.375rem }
.field-pair { display: grid; grid-template-columns: 1fr 1fr; gap: 1rem; align-items: start }

/* A coat gives a color for a horse's bars, and one for the text on them. */
.coat-bay { --coat: #7d4628; --on-coat: #fff }
.coat-chestnut { --coat: #b0521f; --on-coat: #fff }
.coat-black { --coat: #45403b; --on-coat: #fff }
.coat-gray { --coat: #b9bcc0; --on-coat: #1d1d1f }
.coat-palomino { --coat: #e5bd68; --on-coat: #33250a }
.coat-dun { --coat: #c2a47a; --on-coat: #2b2112 }
.coat-roan { --coat: #87606a; --on-coat: #fff }
.coat-pinto { --coat: #ecdcc8; --on-coat: #4a2a14 }

.horse-mark { display: inline-flex; align-items: center; gap: 0.4em; min-width: 0; max-width: 100% }
.horse-link { color: inherit; text-decoration: none }
.horse-link:hover .horse-name { text-decoration: underline }
.horse-name { overflow: hidden; text-overflow: ellipsis; white-space: nowrap; font-weight: 550 }
.swatch {
  flex: none;
  width: 0.8em;
  height: 0.8em;
  border-radius: 50%;
  background: var(--coat);
  box-shadow: inset 0 0 0 1px #0003;
}
.needs-company { display: inline-flex; color: var(--warning-mark) }
.needs-company svg { width: 0.85em; height: 0.85em; fill: currentColor }

.count {
  min-width: 1.15rem;
  padding-inline: 0.3rem;
  border-radius: 1rem;
  background: var(--destructive-fill);
  color: var(--destructive-foreground);
  font-size: 0.7rem;
  font-weight: 650;
  line-height: 1.15rem;
  text-align: center;
}

.inbox { display: grid; gap: 2rem; max-width: 50rem; grid-template-columns: minmax(0, 1fr) }
.inbox > section { display: grid; gap: 0.75rem; grid-template-columns: minmax(0, 1fr) }
.inbox > section > :is(h2, header) { margin: 0 }
.request { --gap: 0.75rem; grid-template-columns: minmax(0, 1fr) }
.request > header { display: flex; flex-wrap: nowrap; justify-content: start; align-items: center; gap: 0.75rem; margin: 0 }
.request > header a { font-size: 0.85rem }
.request h3 { margin: 0 }
.request blockquote { margin: 0; padding: 0.1rem 0 0.1rem 0.75rem; border-inline-start: 3px solid var(--border); font-style: italic }
.terms { display: grid; gap: 0.15rem; padding-inline-start: 1.1rem; list-style: disc }
.terms > :first-child { font-weight: 600 }
.news-text { white-space: normal }
.pending { max-width: none; align-items: center }
.pending a { margin-inline-start: auto; white-space: nowrap }

@media (max-width: 44rem) {
  nav a:has(.count) { position: relative }
  .count { position: absolute; top: 0.15rem; left: calc(50% + 0.4rem) }
}
.day-list { max-height: 9rem; margin-top: 0.35rem; padding: 0; overflow-y: auto; list-style: none }

.period { display: flex; align-items: center; gap: 0.5rem; max-width: none; margin-block: 0; font-size: 0.875rem }
.period > svg { flex: none; color: var(--warning-mark) }
.period > span { min-width: 0; overflow-wrap: anywhere; white-space: normal }
.period > a { flex: none; max-width: 50% }
.period > button { flex: none }
.flow > .period { margin-top: 0.5rem }
.paddocks > li { flex-wrap: wrap; row-gap: 0.4rem }
.paddocks > li > div > small { white-space: normal }
.paddocks .period { flex: 1 0 100% }

.zone-form { gap: 0.4rem; margin-top: 0.5rem }
.zone-form input { width: 16rem }
.first-steps ol { display: grid; gap: 0.75rem; padding: 0; list-style: none }
.first-steps li { display: flex; gap: 0.6rem; margin: 0 }
.first-steps li > svg { flex: none; margin-top: 0.15rem; color: var(--muted-foreground) }
.first-steps .is-done { color: var(--muted-foreground) }
.first-steps .is-done > svg { color: var(--success) }
