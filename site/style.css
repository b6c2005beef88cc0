@import "stet/look";

@palette { color: #6b3a8c; gray: warm }

:root {
  --font-size: 15px;
  --font-heading: "Iowan Old Style", "Palatino Linotype", Palatino, Georgia, serif;
  --good: light-dark(#17734f, #5fd0a0);
  --bad: light-dark(#b4451a, #f59a6f);
  --paper: light-dark(#fffdf7, #262220);
  --paper-rule: light-dark(#e3a9a2, #7c4b47);
}

h2, h3 { font-family: var(--font-heading) }
h2 { font-size: 1.35rem }
h1, h2, h3, p, li, blockquote, figcaption { overflow-wrap: anywhere }

/* The frame, and signing in */
.brand { font-family: var(--font-heading); font-size: 1.15rem }
.account { margin-inline-start: auto }
.account .name { max-width: 10rem; overflow: hidden; text-overflow: ellipsis; white-space: nowrap }
@media (max-width: 62rem) {
  .shell > header { column-gap: .5rem }
  .account .name { display: none }
}
.lobby { padding-block-start: 10vh; max-width: 28rem }
.lobby > .brand {
  display: flex;
  align-items: center;
  justify-content: center;
  gap: .5rem;
  font-size: 2rem;
  text-decoration: none;
}
.notice-card { max-width: 30rem; margin: 10vh auto }
.tagline { text-align: center; color: var(--muted-foreground); text-wrap: balance }
.sign-in { width: 100%; max-width: 24rem; margin-inline: auto }
.signed-out { visibility: hidden }
.sign-in-again { width: 26rem; border: 0; background: none; box-shadow: none }
.sign-in-again[open] { display: grid; gap: 1rem }
.sign-in-again > .row { order: -1 }
.sign-in-again::backdrop { background: var(--background) }
fieldset[name=code] { display: contents }

/* A habit is drawn as an index card. */
.index-card {
  display: flex;
  flex-direction: column;
  gap: .75rem;
  min-width: 0;
  padding: 1rem 1.25rem 1.25rem;
  border: 1px solid var(--border);
  border-radius: var(--radius);
  background: var(--paper);
  box-shadow: 0 2px 6px #0000000f;
}
.index-card > *, .stage > * { margin-block: 0 }
.index-card > header {
  display: flex;
  align-items: center;
  justify-content: space-between;
  gap: .5rem;
  margin-inline: -1.25rem;
  padding: 0 1.25rem .6rem;
  border-block-end: 2px solid var(--paper-rule);
}
.index-card h3 { margin: 0; font-size: 1.35rem }
.habits, .profiles {
  display: grid;
  grid-template-columns: repeat(auto-fill, minmax(min(100%, max(16rem, 30%)), 1fr));
  gap: 1rem;
  padding: 0;
  list-style: none;
}
.vacancy {
  display: grid;
  place-content: center;
  justify-items: center;
  gap: .5rem;
  min-height: 9rem;
  border: 2px dashed var(--border);
  border-radius: var(--radius);
  color: var(--muted-foreground);
}
.chips { display: flex; flex-wrap: wrap; gap: .4rem; padding: 0; list-style: none }

/* People */
.named { display: inline-flex; align-items: center; gap: .5rem; min-width: 0 }
.cure { display: flex; align-items: center; gap: .6rem }
.cure small { display: block }
.invitation { max-width: none; margin-block-start: 2rem }
.newcomer, .meeting-bar {
  display: flex;
  flex-wrap: wrap;
  align-items: center;
  justify-content: space-between;
  gap: .5rem;
}

.attendees {
  display: grid;
  grid-template-columns: repeat(auto-fill, minmax(10rem, 1fr));
  gap: .5rem 1rem;
  padding: 0;
  list-style: none;
}
.attendees li { display: flex; align-items: center; justify-content: space-between; margin: 0 }
.attendees button { flex: none }
.waiting { max-width: none }
.closing p { margin-block: 0 }
.passed { align-self: center; margin-block: 0 }
.latecomers button { max-width: 100%; height: auto; white-space: normal; overflow-wrap: anywhere }

/* An open talk stands in a spotlight. */
.stage {
  display: grid;
  gap: 1rem;
  padding: clamp(1.25rem, 4vw, 2.25rem);
  border-radius: calc(var(--radius) * 2);
  color: #fff;
  background: radial-gradient(70% 140% at 88% -10%, #ffd98a55, transparent 65%), linear-gradient(135deg, #27123a, #4d2569);
}
.stage h2 { font-size: clamp(1.6rem, 5vw, 2.4rem); line-height: 1.15 }
.stage .badge { padding: .3rem .75rem; font-size: .9rem; color: #fff; background: #ffffff22 }
.stage :is(button, .button):not(.ghost) { color: #fff; background: #ffffff26 }
.stage a.button.primary { color: #27123a; background: #ffd98a; font-weight: 600 }
.stage .muted { color: #ffffffc4 }
.stage footer { margin-block-start: .5rem }
.chips .badge { max-width: 100%; white-space: normal; overflow-wrap: anywhere }
.byline { --gap: .25rem 1rem }
hgroup .byline { margin-block-start: .5rem }
.chips:empty, .habits:empty { display: none }

/* Each mark has one color, which it shares with the verdict that it leads to. */
.absent, .clean { --tone: var(--good) }
.present, .slipped { --tone: var(--bad) }
.not_noticed, .unmarked { --tone: var(--muted-foreground) }

/* A mark's radio button is invisible, and covers its whole tile. */
.marks {
  display: grid;
  grid-template-columns: repeat(3, 1fr);
  gap: .4rem;
  margin: auto 0 0;
  padding: 0;
  border: 0;
}
.marks .field-error { grid-column: 1 / -1; order: 1 }
.mark {
  position: relative;
  display: grid;
  grid-template-columns: 1fr;
  justify-items: center;
  gap: .15rem;
  padding: .75rem .15rem;
  border: 1px solid var(--input);
  border-radius: var(--radius);
  background: var(--background);
  text-align: center;
  font-size: .875rem;
}
.mark > * { grid-column: 1 }
.mark input {
  position: absolute;
  inset: 0;
  grid-column: auto;
  width: 100%;
  height: 100%;
  margin: 0;
  opacity: 0;
  cursor: pointer;
}
.mark svg { width: 1.4rem; height: 1.4rem; color: var(--tone) }
.mark:hover { border-color: var(--tone) }
.mark:has(:focus-visible) { outline: 2px solid var(--ring); outline-offset: 2px }
.mark:has(:checked) { border-color: var(--tone); background: var(--tone) }
.mark:has(:checked) > * { color: var(--background) }
.card-form, .card-form p, p.alert { max-width: none }
.tip { min-height: 0; width: 100% }
.given { color: var(--tone); font-weight: 600 }
blockquote { white-space: pre-line }
.index-card > blockquote { margin-inline: 0; padding: 0 }

/* Progress */
.streak { display: flex; align-items: center; gap: .35rem }
.streak strong { margin-inline-start: .4rem }
.pip {
  display: grid;
  place-items: center;
  flex: none;
  width: 1.9rem;
  height: 1.9rem;
  border: 2px dashed var(--input);
  border-radius: 50%;
}
.pip.earned { border: 0; color: var(--background); background: var(--good) }
.verdict { color: var(--tone); background: color-mix(in srgb, var(--tone) 12%, transparent) }
.quote {
  margin: 0;
  padding-inline-start: .85rem;
  border-inline-start: 3px solid color-mix(in srgb, var(--primary) 45%, transparent);
}
.quote blockquote { margin: 0; padding: 0; border: 0; color: var(--foreground) }
.quote figcaption { margin: .15rem 0 0; font-size: .85rem; color: var(--muted-foreground) }

/* Reports */
.celebration {
  display: flex;
  align-items: center;
  gap: 1rem;
  max-width: none;
  padding: 1.25rem;
  border-radius: var(--radius);
  font-size: 1.1rem;
  color: #3b2a05;
  background: linear-gradient(110deg, #ffd98a, #ffefc9);
}
.celebration svg { flex: none; width: 2rem; height: 2rem }
.tally-bar {
  width: 100%;
  height: .6rem;
  overflow: hidden;
  border-radius: 1rem;
  background: var(--border);
}
.tally-bar > * { fill: var(--tone) }
.tally { --gap: 0 .9rem }
.tally > * { color: var(--tone) }
.quotes {
  display: grid;
  grid-template-columns: repeat(auto-fill, minmax(min(100%, 18rem), 1fr));
  align-content: start;
  align-items: start;
  gap: 1.25rem;
}
.talk-advice { display: grid; gap: 1.25rem 3rem }
.talk-advice > *, .talk-advice :is(h2, p) { margin-block: 0 .4rem }
.outcome { display: flex; align-items: center; justify-content: space-between; gap: .5rem }
@media (min-width: 48rem) { .talk-advice { grid-template-columns: 17rem 1fr } }

/* A habit's story */
:is(h2, h3) > a { color: inherit; text-decoration: none }
:is(h2, h3) > a:hover { text-decoration: underline }
.index-card > .more { margin-block-start: auto }
.medal {
  display: grid;
  place-items: center;
  flex: none;
  width: 2.25rem;
  height: 2.25rem;
  border-radius: 50%;
  color: #6b4a06;
  background: #ffd98a;
}
.marks-chart { display: flex; justify-content: center; padding: 0; list-style: none }
.marks-chart li { flex: 1; min-width: 0; max-width: 7rem; margin: 0; text-align: center }
.marks-chart svg { display: block }
.marks-chart g { fill: var(--tone); font-weight: 600; text-anchor: middle }
.marks-chart line { stroke: var(--input) }

/* Below the stage */
.turn { flex: none; width: 1.5rem; font: 1.5rem var(--font-heading); color: var(--primary-text) }
.reminder li { align-items: center }
.reminder .streak { flex: none }
.reminder .pip { width: 1.25rem; height: 1.25rem }
.reminder .pip svg { width: .8rem }
.reminder .streak strong { font-size: .85rem; font-weight: 400; color: var(--muted-foreground) }
.latest { text-decoration: none; overflow-wrap: anywhere }
