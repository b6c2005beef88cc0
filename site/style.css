@import "stet/look";

@palette { color: #6b3a8c; gray: warm }

:root {
  --font-heading: "Iowan Old Style", "Palatino Linotype", Palatino, Georgia, serif;
  --paper: light-dark(#fffdf7, #262220);
  --paper-rule: light-dark(#e3a9a2, #7c4b47);
}

h1, h2, h3, p, blockquote { overflow-wrap: anywhere }

/* The frame, and signing in */
.brand { font-family: var(--font-heading); font-size: 1.15rem }
.account { margin-inline-start: auto }
.lobby { padding-block-start: 10vh; max-width: 28rem }
.lobby > .brand { display: flex; align-items: center; justify-content: center; gap: .5rem; font-size: 2rem; text-decoration: none }
.tagline { text-align: center; color: var(--muted-foreground); text-wrap: balance }
.sign-in { width: 100%; max-width: 24rem; margin-inline: auto }
.signed-out { visibility: hidden }
.sign-in-again { width: 26rem; border: 0; background: none; box-shadow: none }
.sign-in-again[open] { display: grid; gap: 1rem }
.sign-in-again > .row { order: -1 }
.sign-in-again::backdrop { background: var(--background) }
fieldset[name=code] { display: contents }

/* A habit is drawn as an index card. */
.index-card { display: flex; flex-direction: column; gap: .75rem; min-width: 0; padding: 1rem 1.25rem 1.25rem; border: 1px solid var(--border); border-radius: var(--radius); background: var(--paper); box-shadow: 0 2px 6px #0000000f }
.index-card > header { display: flex; align-items: center; justify-content: space-between; gap: .5rem; margin-inline: -1.25rem; padding: 0 1.25rem .6rem; border-block-end: 2px solid var(--paper-rule) }
.index-card h3 { font-size: 1.2rem }
.habits { display: grid; grid-template-columns: repeat(auto-fill, minmax(min(100%, max(16rem, 30%)), 1fr)); gap: 1rem; padding: 0; list-style: none }
.vacancy { display: grid; place-content: center; justify-items: center; gap: .5rem; min-height: 9rem; border: 2px dashed var(--border); border-radius: var(--radius); color: var(--muted-foreground) }
.chips { display: flex; flex-wrap: wrap; gap: .4rem; padding: 0; list-style: none }

/* People */
.named { display: inline-flex; align-items: center; gap: .5rem; min-width: 0 }
.newcomer { display: flex; flex-wrap: wrap; align-items: center; justify-content: space-between; gap: .5rem }

/* An open talk stands in a spotlight. */
.stage { display: grid; gap: 1rem; padding: clamp(1.25rem, 4vw, 2.25rem); border-radius: calc(var(--radius) * 2); color: #fff; background: radial-gradient(70% 140% at 88% -10%, #ffd98a55, transparent 65%), linear-gradient(135deg, #27123a, #4d2569) }
.stage h2 { font-size: clamp(1.6rem, 5vw, 2.4rem); line-height: 1.15 }
.stage .badge { padding: .3rem .75rem; font-size: .9rem; color: #fff; background: #ffffff22 }
.stage footer { margin-block-start: .5rem }
.chips .badge { white-space: normal; overflow-wrap: anywhere }
.chips:empty { display: none }
