@import "stet/look";

@palette { color: #c9460f; gray: warm }

/* Each color has one meaning: ember for the streak, green for a check-in and violet for a spare day. */
:root {
  --radius: 12px;
  --font-size: 15px;
  --font-heading: ui-serif, Charter, "Iowan Old Style", Georgia, serif;
  --glow: light-dark(#ffe6d1, #3d2112);
  --gift: light-dark(#6d3fd1, #bda4ff);
  --gift-soft: light-dark(#f0e9ff, #2f2550);
}

body { overflow-wrap: anywhere }
p, hgroup { margin-block: 0 }
h1 { font-size: 1.875rem }
h2 { font-size: 1.25rem }
.shell > main { display: flex; flex-direction: column; gap: 1.25rem }
.shell > main > :where(:not(dialog)) { margin-block: 0 }
.list > li { align-items: center }
.list small { white-space: normal }
.card:has(> .list) { --gap: .5rem }
.alert { max-width: none }
[role=combobox] { width: 100% }
q { display: block; font-family: var(--font-heading); font-style: italic }
.eyebrow { color: var(--muted-foreground); font-size: .75rem; font-weight: 650; letter-spacing: .06em; text-transform: uppercase }
button.gift { border-color: transparent; background: var(--gift); color: var(--background) }
button.gift:hover { filter: brightness(1.1) }
button.gift svg { color: inherit }
.lone-card { width: 100%; max-width: 32rem; margin-inline: auto }

.calls-for-answer { border-color: var(--ring) }
.one-line { display: grid; grid-template-columns: minmax(0, 1fr) auto; align-items: end; gap: .5rem }
.one-line > * { margin-block: 0 }
.one-line > button { align-self: end }
.one-line > button ~ * { grid-column: 1 / -1 }
.actions { display: flex; flex-wrap: wrap; gap: .375rem }
.with-aside { display: grid; grid-template-columns: minmax(0, 1fr); align-items: start; gap: 1.25rem }

@media (min-width: 60rem) {
  .with-aside { grid-template-columns: minmax(0, 1fr) 22rem }
}

/* A disc with an icon, for how a day went for one person or for the whole circle. */
.mark {
  display: inline-grid;
  flex: none;
  place-items: center;
  width: var(--mark-size, 2rem);
  aspect-ratio: 1;
  border-radius: 50%;
  background: var(--secondary);
  color: var(--muted-foreground);
}

.mark svg { width: 55%; height: 55% }
.mark.missing { border: 1.5px dashed var(--input); background: none }
.mark.missed { background: var(--destructive-soft); color: var(--destructive) }
.mark.kept { background: var(--primary); color: var(--primary-foreground) }
.mark.checked_in { background: var(--success); color: var(--background) }
.mark.covered { background: var(--gift); color: var(--background) }

.sign-in { width: 100%; max-width: 24rem; margin-inline: auto }
.signed-out { visibility: hidden }
.sign-in-again { width: 26rem; border: 0; background: none; box-shadow: none }
.sign-in-again[open] { display: grid; gap: 1rem }
.sign-in-again > .row { order: -1 }
.sign-in-again::backdrop { background: var(--background) }
fieldset[name=code] { display: contents }
