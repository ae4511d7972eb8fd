@import "stet/look";
@palette { color: #19b5c9 }

/* src/page/layout.stet says what each size of window gets. It places the story panel, and gives the
   page --toolbar-width, --toolbar-height and --room-left. A rule that's marked "Twin" has sizes that
   another file counts on, so change them together. The only media queries are at the end. */

:root {
  color-scheme: dark;
  --radius: 12px;
  --font-heading: "Iowan Old Style", Palatino, Georgia, serif;
  --glass: rgb(3 26 48 / 0.74);
  --plate: rgb(3 26 48 / 0.82);  /* It's dark enough to read a name on, even over white. */
  --faint: #a9d3de;
  --gold: #ffd66b;
}

html, body { margin: 0; height: 100%; overflow: hidden; color: white; background: #05385a; }
main { user-select: none; -webkit-user-select: none; }
canvas { position: fixed; inset: 0; width: 100%; height: 100%; touch-action: none; }

.panel { position: fixed; background: var(--glass); border-radius: 16px; box-shadow: 0 2px 14px rgb(0 10 30 / 0.3); }
.notice { top: 45%; left: 50%; translate: -50%; padding: 1rem 1.5rem; }
.toasts { --toasts-inset: auto 1rem 5rem auto; }

/* Twin: toolbar_width and toolbar_height in layout.stet, which are the room that this needs. */
.toolbar { bottom: 12px; left: 50%; translate: -50%; display: flex; align-items: center; gap: 2px; padding: 6px; white-space: nowrap; }
.toolbar .segmented { background: none; border: none; }
.toolbar button { color: var(--faint); }
.toolbar button[aria-pressed="true"] { color: #04283f; background: #bff3f7; }

.help { max-width: min(34rem, 100vw - 24px); background: #062440; }
.help h2 { outline: none; }
.help p { color: #d3eef4; }

.heading, .tag, .journal { position: fixed; pointer-events: none; }

/* Twin: heading_height in layout.stet. */
.heading { top: 14px; left: 20px; z-index: 1; text-shadow: 0 1px 3px #021c33, 0 0 10px rgb(2 28 51 / 0.7); }
.heading h1 { margin: 0; font: italic 500 clamp(1.2rem, 2.1vw, 1.9rem) / 1.2 var(--font-heading); letter-spacing: 0; }
.census { display: flex; gap: 14px; margin: 4px 0 0; padding: 0; list-style: none; font-size: 0.82rem; color: #d3eef4; }
.census li { display: flex; align-items: center; gap: 5px; margin: 0; }

.bead { display: block; flex: none; width: 10px; aspect-ratio: 1; border-radius: 50%; }
.bead.female { background: #ffd52e; }
.bead.changing { background: conic-gradient(#f44, #fd3, #3e6, #3df, #85f, #f4b, #f44); }
.bead.male { background: linear-gradient(90deg, #4a62ff 42%, white 42% 56%, #25e08a 56%); }
.bead.away { opacity: 0.35; }

/* Twins: label_height, widest_name, bead_gap and queue_padding in layout.stet. */
.tag { translate: -50%; display: grid; justify-items: center; gap: 3px; white-space: nowrap; font-size: max(0.78rem, 11px); line-height: 1.2; }
.tag .name { padding: 0 6px; border-radius: 9px; background: var(--plate); box-shadow: 0 0 0 1px var(--plate); }
.tag small { display: inline-block; color: #ffc2d4; font-size: max(0.9em, 11px); }
.queue { display: flex; align-items: center; gap: 2px; padding: 3px 6px; border-radius: 9px; background: rgb(3 26 48 / 0.5); }
.queue:empty { display: none; }

.journal { left: 12px; bottom: 12px; max-width: calc(50vw - var(--toolbar-width) / 2); padding: 8px 12px; border-radius: 14px; background: rgb(3 26 48 / 0.62); font-size: 0.82rem; line-height: 1.35; }
.journal ol { margin: 0; padding: 0; list-style: none; }
.journal li { margin: 0; padding-left: 0.8em; text-indent: -0.8em; color: #d3eef4; animation: appear 0.6s; }
.journal li.yours, .tally { color: var(--gold); }
.journal li:nth-last-child(3) { opacity: 0.85; }
.journal li:nth-last-child(4) { opacity: 0.6; }
.tally { margin: 0; font-weight: 600; text-wrap: balance; }
.tally button { display: block; min-height: 0; padding: 0; color: inherit; font: inherit; text-wrap: balance; pointer-events: auto; }
.journal li:last-child { margin-bottom: 3px; }
@keyframes appear { from { opacity: 0; } }

canvas.over-fish { cursor: grab; }
canvas.grow_reef { cursor: cell; }

.profile { top: 14px; right: 14px; z-index: 2; width: 260px; max-width: calc(100vw - var(--room-left) - 8px); padding: 10px 14px 12px; font-size: 0.82rem; line-height: 1.35; pointer-events: none; }
.profile.picked { pointer-events: auto; touch-action: none; cursor: pointer; }
.profile h2 { display: flex; align-items: baseline; gap: 7px; margin: 0; font-size: 1.15rem; }
.profile small { font: 0.75rem var(--font-sans); color: var(--faint); }
.profile p { margin: 2px 0 0; color: var(--faint); }
.profile .standing { color: white; }
.profile label { gap: 4px; margin-top: 6px; font-size: 0.75rem; font-weight: 400; color: white; }
.profile progress { width: 100%; height: 5px; }

.story { z-index: 1; display: flex; flex-direction: column; overflow: hidden; background: #062440; font-size: 0.82rem; line-height: 1.35; outline: none; }
.story p, .story ol, .story ul, .story li { margin: 0; padding: 0; list-style: none; }
.story small { font-size: max(0.75rem, 11px); color: var(--faint); }
.story .how { padding: 14px; color: #d3eef4; }
.story [role="tablist"] { flex: none; flex-wrap: nowrap; max-height: 35%; overflow: auto; gap: 0; margin: 0; padding: 8px; border: none; box-shadow: none; }
.story [role="tab"] { flex: none; justify-content: start; min-height: 26px; margin: 0; padding: 0 8px; border: none; border-radius: 8px; box-shadow: none; font-size: inherit; color: var(--faint); }
.story [role="tab"][aria-selected="true"] { color: #04283f; background: var(--gold); }
.story [role="tabpanel"] { flex: 1; display: flex; flex-direction: column; min-height: 0; margin: 0; padding: 0; }
.told { flex: 1; display: flex; flex-direction: column; min-height: 0; overflow-y: auto; }
.story .counts, .ending { padding: 7px 16px; border-top: 1px solid rgb(169 211 222 / 0.2); }
.story .counts, .ending p { color: var(--gold); font-weight: 600; }
.put-back { flex: none; display: flex; flex-wrap: wrap; align-items: center; gap: 2px 10px; padding: 8px 16px 0; border-top: 1px solid rgb(169 211 222 / 0.2); }
.story .put-back + .told .counts { border-top: none; }
.put-back button { flex: none; min-height: 32px; padding: 0 12px; font: inherit; font-weight: 600; }
.put-back button:enabled { box-shadow: inset 0 0 0 1px var(--gold); color: var(--gold); }
.put-back small { flex: 1 1 110px; line-height: 1.25; }
.steps { flex: 1; min-height: 8.5rem; padding: 0 8px 6px; overflow-y: auto; }  /* The tallest step fits. */
.steps p { padding: 2px 8px; color: var(--faint); }
.step { display: grid; grid-template-columns: 26px 1fr; gap: 0 8px; width: 100%; padding: 5px 8px; border-radius: 8px; font: inherit; text-align: start; white-space: normal; outline-offset: -2px; }
.step:hover { background: rgb(169 211 222 / 0.1); }
.step.marked { background: rgb(255 214 107 / 0.14); }
.step[aria-pressed="true"] { box-shadow: inset 0 0 0 1px var(--gold); }
.step > * { grid-column: 2; }
.step .step-number { grid-area: 1 / 1 / span 2; align-self: start; border: 1px solid var(--gold); border-radius: 11px; color: var(--gold); line-height: 20px; text-align: center; }
.step.marked .step-number, .signpost { color: #04283f; background: var(--gold); }
.loss { color: #ffc2d4; }
.signpost { position: fixed; translate: -50% -50%; min-width: 22px; padding: 0 6px; border-radius: 11px; box-shadow: 0 0 0 2px var(--plate); font-size: 0.82rem; line-height: 22px; text-align: center; white-space: nowrap; pointer-events: none; }
.ending { max-height: 35%; overflow-y: auto; }

/* layout.stet chooses which of these three classes the panel has. It may have any mix of them. */
main:has(.story.hides-heading) .heading { visibility: hidden; }

/* The moves are in a row that scrolls sideways, and the ending runs on as one sentence. */
.story.moves-in-row [role="tablist"] { padding: 6px 8px; }
.story.moves-in-row [role="tab"] { min-height: 32px; white-space: nowrap; }
.story.moves-in-row .put-back { padding-top: 6px; }
.story.moves-in-row :is(.counts, .ending) { padding-block: 4px; }
.story.moves-in-row .ending { display: flex; flex-wrap: wrap; gap: 0 0.4em; }
.story.moves-in-row .ending ul { display: contents; }
.story.moves-in-row .ending li:not(:last-child)::after { content: ","; }

/* The counts and the ending scroll with the steps, above them, and everything is tighter. */
.story.compact .put-back { gap: 0 8px; padding: 4px 12px; border-bottom: 1px solid rgb(169 211 222 / 0.2); }
.story.compact .put-back button { min-height: 28px; }
.story.compact .put-back small { font-size: 11px; line-height: 1.2; }
.story.compact :is(.counts, .ending) { flex: none; max-height: none; padding-inline: 12px; }
.story.compact .told { line-height: 1.25; scrollbar-width: thin; }
.story.compact .steps { order: 1; flex: none; min-height: 0; padding: 0 4px 4px; overflow: visible; }
.story.compact .step { gap: 0 6px; padding: 4px 6px; }
.story.compact.moves-in-row [role="tablist"] { padding-block: 4px; scrollbar-width: thin; }
.story.compact.moves-in-row [role="tab"] { min-height: 28px; }

/* In a wide window the journal stops short of The Terraces' label. That's 22% of the lagoon left of
   its middle, and the lagoon is 1.6 times as wide as it's high.
   Twins: first_plots and Lagoon.new in src/life/lagoon.stet. */
@media (min-width: 1100px) {
  .journal { max-width: calc(50vw - 0.22 * min(100vw, 160vh) - 100px); }
}

/* A narrow or low window has no room beside the toolbar, so a shorter journal goes above it.
   Twins: is_narrow, is_low and short_journal_height in layout.stet. */
@media (max-width: 900px), (max-height: 500px) {
  .journal { left: 12px; bottom: var(--toolbar-height); max-width: calc(100vw - 24px); padding: 5px 10px; font-size: 0.75rem; }
  .journal li:nth-last-child(n + 2) { display: none; }
  .profile { top: 8px; right: 8px; width: min(100vw - 16px, 380px); background: #062440; }
  .tag { font-size: max(0.7rem, 11px); }
  .queue { zoom: 0.7; }
}

/* Buttons are larger on a touch screen, so on a phone the tools go without their icons, and
   Story without its word. */
@media (max-width: 430px) {
  .toolbar { gap: 0; }
  .toolbar .segmented svg, #story-button span { display: none; }
  .toolbar > button { width: clamp(34px, (100vw - 176px) / 5, 44px); min-width: 0; padding-inline: 0; }
}
