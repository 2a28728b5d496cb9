@import "stet/look";

/* Pasture green on warm grays. `stet doc PAGE-PARTS.look` has the other settings, and the classes. */
@palette { color: #3d6b35; gray: warm }

:root {
  --radius: 0.625rem;
  --font-heading: "Iowan Old Style", "Palatino Linotype", Palatino, Georgia, serif;
}

.brand { font-family: var(--font-heading); font-size: 1.2rem }
.account-link { color: inherit; text-decoration: none }

.welcome {
  display: grid;
  grid-template-columns: repeat(auto-fit, minmax(min(20rem, 100%), 26rem));
  place-content: center;
  align-items: center;
  gap: 2rem 4rem;
  min-height: 100dvh;
  padding: 1.5rem;
  background:
    radial-gradient(90% 26% at 18% 100%, light-dark(#b9d3a0, #24381f) 99%, transparent 100%),
    radial-gradient(80% 34% at 88% 100%, light-dark(#d5e4bf, #1c2a19) 99%, transparent 100%);
}
.welcome h1 { font-size: 2.6rem; line-height: 1.1 }
.welcome .brand { display: flex; align-items: center; gap: 0.5rem; color: var(--primary-text) }

.sign-in { width: 100%; max-width: 24rem; margin-inline: auto }
.signed-out { visibility: hidden }
.sign-in-again { width: 26rem; border: 0; background: none; box-shadow: none }
.sign-in-again[open] { display: grid; gap: 1rem }
.sign-in-again > .row { order: -1 }
.sign-in-again::backdrop { background: var(--background) }
