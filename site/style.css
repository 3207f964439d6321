@import "stet/look";

@palette { color: #1d6a70; gray: warm }

:root {
  --font-size: 16px;
  --font-heading: "Iowan Old Style", "Palatino Linotype", Palatino, Georgia, "Liberation Serif", serif;
  --radius: 10px;
  --background: light-dark(#fbf8f2, #171614);
}

h1 { font-size: 2.1rem }
h2 { font-family: var(--font-heading); font-size: 1.55rem }
h3 { font-family: var(--font-heading); font-size: 1.35rem }
:is(.card, .person, dialog form) :is(h2, h3, p) { margin-block: 0 }
.flow > section { border-top: 0 }
h1, h2, hgroup, .alert, .advice, .exchange dt, .outcome, .turns { overflow-wrap: anywhere }
@media (width < 40rem) { .status { white-space: normal; overflow-wrap: anywhere } }
.brand { font-family: var(--font-heading); font-size: 1.15rem }
.own-name { max-width: 10rem; overflow: hidden; text-overflow: ellipsis; white-space: nowrap }

/* On every screen, the language that you teach is amber, and the one that you learn is teal. */
.teach { --fill: #e39a3b; --tone: light-dark(#9a4a12, #f0b070); --tint: light-dark(#fcecd7, #3a2a18) }
.learn { --fill: #27878d; --tone: light-dark(#17646a, #7fd0d2); --tint: light-dark(#dff0ee, #173334) }
.panel { display: grid; gap: .5rem; align-content: start; padding: 1rem; border-radius: var(--radius); background: var(--tint) }
.panel > label { color: var(--tone); font-weight: 600 }

/* People */
.cards { display: grid; grid-template-columns: repeat(auto-fill, minmax(min(20rem, 100%), 1fr)); gap: 1.25rem }
.cards > .card { display: flex; flex-direction: column; min-width: 0 }
.cards > .card > footer { margin-top: auto }
.attention { border-color: var(--primary); box-shadow: 0 0 0 1px var(--primary) }
.person { display: flex; align-items: center; gap: .75rem; overflow-wrap: anywhere }
.person .avatar { width: 2.6rem; height: 2.6rem; font-size: 1rem; flex: none }
.person .detail { display: block }
.unbroken { white-space: nowrap }
.exchange { display: grid; grid-template-columns: 1fr 1fr; gap: .5rem; margin: 0 }
.exchange > div { display: block; padding: .5rem .75rem; border-radius: var(--radius); background: var(--tint); color: var(--tone) }
.exchange dt { font-size: .8rem; color: inherit }
.exchange dd { margin: 0; font-weight: 600; overflow-wrap: anywhere }
.written { white-space: pre-line; overflow-wrap: anywhere }
.detail { display: flex; gap: .5rem; color: var(--muted-foreground); font-size: .9rem; overflow-wrap: anywhere }
.detail svg { flex: none; margin-top: .15em }

/* A partnership */
.standing { display: flex; flex-wrap: wrap; gap: 1.25rem }
.standing > .card { min-width: 0; margin: 0; display: flex; flex-direction: column; justify-content: space-between }
.next-meeting { flex: 3 1 26rem }
.balance { flex: 2 1 18rem }
.balance .exchange { text-align: center }
.balance dd { font-size: 1.3rem }
.left-out { max-width: none; font-size: .9rem }
#past li { display: grid; grid-template-columns: minmax(0, 1fr) auto }
#past .left-out { grid-column: 1 / -1; margin: 0 }
.to-confirm, .question { display: flex; flex-flow: row wrap; align-items: center; gap: .75rem 1.5rem }
:is(.to-confirm, .question) > .person { flex: 1 1 18rem }
.to-confirm > .exchange { flex: 1 1 14rem }
.to-confirm > p { flex-basis: 100%; max-width: none }
.plan, .propose { padding-top: 1rem; border-top: 1px solid var(--border) }
.plan p { flex: 1 1 10rem; overflow-wrap: anywhere }
.eyebrow { color: var(--muted-foreground); font-size: .85rem; font-weight: 600 }
.opening { display: flex; flex-wrap: wrap; align-items: center; justify-content: space-between; gap: .75rem }
.opening h2 { font-size: clamp(1.6rem, 4vw, 2.3rem); color: var(--tone) }
.bubble { padding: .4rem 1.1rem; border-radius: 1.2rem 1.2rem 1.2rem .2rem; background: var(--tint); color: var(--tone); font: 1.4rem var(--font-heading) }
.bar { display: flex; gap: 3px; height: .7rem }
.bar > span { flex-basis: 0; min-width: 3px; border-radius: 4px; background: var(--fill) }
.next-meeting .bar { height: 1.75rem }
.turns ol { display: flex; justify-content: space-between; gap: 1rem; margin: .5rem 0 0; padding: 0; list-style: none }
.turns li { margin: 0; color: var(--tone) }
.next-meeting .turns li { font-size: 1.15rem }
.scales { width: 100%; height: 9rem; fill: none; stroke: var(--muted-foreground); stroke-width: 3.5; stroke-linecap: round }
.scales circle { fill: var(--card) }
.scales .strings { stroke: var(--tone); stroke-width: 1.25 }
.scales .pan { fill: var(--fill); stroke: none }

/* Proposals and bookings */
.times { margin: 0; padding: 0; list-style: none; font-weight: 600 }
.times li { margin: 0 }
.times span { font-weight: 400; white-space: nowrap }
.proposal .place { color: inherit; font-size: 1rem }
#booked li { display: grid; grid-template-columns: minmax(0, 1fr) auto; overflow-wrap: anywhere }
#booked small { white-space: normal }
.question > *, .proposal > footer { margin-block: 0 }

/* The timer */
.advice { max-width: none; text-align: center; font: 700 clamp(1.5rem, 4vw, 2.4rem) var(--font-heading) }
.clock { display: flex; flex-direction: column; align-items: center; gap: .75rem; height: auto; padding: clamp(1.5rem, 5vw, 3.5rem) .75rem; border-radius: 1.5rem; background: var(--tint); color: var(--tone); text-align: center }
.clock[aria-pressed=true] { background: var(--tone); color: var(--background) }
.clock strong { font-size: clamp(1.1rem, 3vw, 1.7rem); overflow-wrap: anywhere }
.clock .time { font-size: clamp(2.6rem, 10vw, 7rem); line-height: 1; font-variant-numeric: tabular-nums }
.track { width: 80%; border-radius: 1rem; overflow: hidden; background: color-mix(in srgb, currentColor 22%, transparent) }
.track > span { display: block; height: .6rem; background: currentColor }
.pair + .left-out { justify-content: center; text-align: center }
.timer-foot { max-width: none; justify-content: center; text-align: center }
.timer-foot button { min-height: 2.75rem; padding-inline: 1.25rem }

/* Forms */
.choices { display: grid; grid-template-columns: repeat(auto-fill, minmax(min(12rem, 100%), 1fr)); gap: .5rem 1.5rem }
.pair { display: grid; grid-template-columns: repeat(2, minmax(0, 1fr)); gap: .75rem }
.when-fields { display: grid; grid-template-columns: repeat(auto-fit, minmax(9.5rem, 1fr)); gap: .75rem }
.wide-form, .inline-form { max-width: 56rem }
.short-form { max-width: 28rem }
.inline-form { display: flex; flex-flow: row wrap; align-items: start; gap: 1rem }
.inline-form > div { flex: 1 1 11rem }
.inline-form > button { margin-top: 1.8rem }
@media (width < 40rem) { .inline-form { display: grid } .inline-form > button { margin-top: 0 } }

/* Signing in */
.welcome { display: flex; flex-wrap: wrap; align-items: center; align-content: center; gap: 2rem 4rem; max-width: 68rem; min-height: 100dvh; margin-inline: auto; padding: 1.5rem }
.welcome > :first-child { flex: 1 1 22rem }
.welcome h1 { font-size: clamp(2rem, 5vw, 3.2rem) }
.welcome .lead { font-size: 1.25rem }
.welcome .bubble { font-size: clamp(1rem, 2vw, 1.3rem) }
.welcome li { margin-bottom: .4rem; color: var(--muted-foreground) }
.sign-in { width: 100%; max-width: 24rem; margin-inline: auto }
.signed-out { visibility: hidden }
.sign-in-again { width: 26rem; border: 0; background: none; box-shadow: none }
.sign-in-again[open] { display: grid; gap: 1rem }
.sign-in-again > .row { order: -1 }
.sign-in-again::backdrop { background: var(--background) }
fieldset[name=code] { display: contents }
