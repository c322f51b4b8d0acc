@import "stet/look";

@palette { color: #1f4e79; gray: warm }

:root {
  --font-size: 0.96rem;
  --spacing: 4.4px;
  --font-heading: "Iowan Old Style", "Palatino Linotype", Georgia, "Noto Naskh Arabic", serif;
  --background: light-dark(#fbf7ee, #171512);
  --barrier: repeating-linear-gradient(120deg, #c8362f 0 28px, #f6efe2 28px 56px);
}

.shell > header { border-bottom: 5px solid; border-image: var(--barrier) 5 }
.brand { font-family: var(--font-heading) }
.own-name { max-width: 60vw; line-height: 1.1; text-align: center; white-space: normal; overflow-wrap: break-word }

/* The screens that need no account. */
.welcome {
  display: grid;
  grid-template-columns: repeat(auto-fit, minmax(min(100%, 20rem), 1fr));
  gap: 1.5rem 4rem;
  place-content: center;
  align-items: center;
  max-width: 62rem;
  min-height: 100dvh;
  margin-inline: auto;
  padding: 1.25rem;
}
.welcome img { width: 100%; height: auto; border-radius: 1rem }
.welcome .app-name { font: 700 2rem/1.15 var(--font-heading) }

.sign-in { width: 100%; margin-inline: auto }
.signed-out { visibility: hidden }
.sign-in-again { width: 26rem; border: 0; background: none; box-shadow: none }
.sign-in-again[open] { display: grid; gap: 1rem }
.sign-in-again > .row { order: -1 }
.sign-in-again::backdrop { background: var(--background) }
fieldset[name=code] { display: contents }

.list > li { align-items: center; column-gap: 0.75rem }
.list .field-error { color: var(--destructive) }
.short-form { max-width: 28rem }
.tiles {
  display: grid;
  grid-template-columns: repeat(auto-fill, minmax(min(100%, 20rem), 1fr));
  gap: 1rem;
  padding: 0;
  list-style: none;
}
.crossing-cards { grid-template-columns: repeat(auto-fit, minmax(min(100%, 21rem), 1fr)) }
.tiles > li { margin: 0 }
main { overflow-wrap: break-word }
[role=tabpanel] { padding-top: 1.5rem }
dialog { text-align: start; white-space: normal }
.roomy { gap: 1.5rem }
.small-pictures { --picture-size: 2.1rem }
.field-pair { display: grid; grid-template-columns: 1fr 1fr; gap: 1rem; align-items: start }

.sheet-of-paper :is(h1, h2) { outline: none; scroll-margin-top: 20rem }
.sheet-of-paper { width: 100%; max-width: 50rem; margin-inline: auto }
.back { display: flex; gap: 0.4rem; align-items: center; width: fit-content; text-decoration: none }
.arrow:dir(rtl) { scale: -1 1 }

/* Each condition has a color, and a sign of its own for those who can't tell colors apart. */
.is-good { --tone: light-dark(#1d7044, #6fd19b) }
.is-faulty { --tone: light-dark(#a84a09, #f5a962) }
.is-missing { --tone: light-dark(#414f63, #b4c2d6) }
.condition { display: inline-flex; gap: 0.35rem; align-items: center; color: var(--tone); font-weight: 600; white-space: nowrap }
.origin, .mark bdi { overflow-wrap: anywhere }
.other-inspector { white-space: normal }
.mark { display: grid; justify-items: start }

/* These are large, for a thumb at night. The radio button itself covers its label, unseen. */
.choice {
  position: relative;
  display: flex;
  align-items: center;
  justify-content: center;
  width: auto;
  min-height: 3rem;
  border: 1px solid var(--input);
  border-radius: var(--radius);
}
.choice input { position: absolute; inset: 0; width: 100%; height: 100%; margin: 0; opacity: 0; cursor: pointer }
.choice:not(:has(:checked)) .condition { color: var(--muted-foreground) }
.choice:has(:checked) { border-color: var(--tone); background: var(--tone) }
.choice:has(:checked) .condition { color: var(--card) }
.choice:has(:focus-visible) { outline: 2px solid var(--ring); outline-offset: 2px }

/* A note may be in either language, and straight quotes suit both. */
q { quotes: '"' '"'; color: var(--muted-foreground); font-size: 0.92em; overflow-wrap: anywhere; white-space: normal }

/* So has each verdict, and an open notice. */
.is-new { --tone: light-dark(#bf2f28, #f58a83) }
.is-inherited { --tone: light-dark(#946200, #e8bd55) }
.is-disputed { --tone: light-dark(#6a43b5, #bba1f2) }
.is-noticed { --tone: light-dark(#0b6a8c, #6cc7e8) }
.stamp {
  display: inline-grid;
  flex: none;
  place-items: center;
  width: 1.6rem;
  height: 1.6rem;
  border-radius: 0.4rem;
  background: var(--tone);
  color: var(--card);
  vertical-align: middle;
  print-color-adjust: exact;
}
.stamp.is-good { background: color-mix(in srgb, var(--tone) 14%, transparent); color: var(--tone) }
.badge.verdict { background: color-mix(in srgb, var(--tone) 10%, transparent); color: var(--tone) }
.symptom { display: inline-flex; flex-wrap: wrap; gap: 0 0.4rem; align-items: center }
.symptom .condition { vertical-align: top }
