@import "stet/look";

@palette { color: #7cc7ff }

:root {
  --red: #e0301f;
  --yellow: #ffcd1f;
  --ice: #f5fafe;
  --ink: #12233a;
  --night: #0b1a2e;
  --panel: #142943;
  --panel-edge: #29456a;
  --soft-text: #aec2da;
  --right: #5fe0a5;
  --wrong: #ffab70;
  --hint: #8fd0ff;
  --font-heading: "Iowan Old Style", "Palatino Linotype", Georgia, "Liberation Serif", serif;
}

/* These bring the look's dialogs, buttons and tables into the rink's colors. */
.page {
  --background: var(--panel);
  --card: var(--panel);
  --popover: var(--panel);
  --secondary: var(--panel-edge);
  --border: var(--panel-edge);
  --muted-foreground: var(--soft-text);
}

body {
  min-height: 100dvh;
  background: radial-gradient(90rem 36rem at 50% -8rem, #1c3f68, transparent) no-repeat var(--night);
}

h1, h2, h3, p { margin: 0 }
h2 { font-family: var(--font-heading); letter-spacing: 0 }

/* Anything that belongs to a team takes its colors from these. */
.team-red { --team: var(--red); --team-dark: #8f170c; --on-team: white }
.team-yellow { --team: var(--yellow); --team-dark: #8a6500; --on-team: var(--ink) }

.panel {
  padding: 1.25rem;
  border: 1px solid var(--panel-edge);
  border-radius: 14px;
  background: var(--panel);
}

.eyebrow {
  color: var(--soft-text);
  font: 700 0.75rem var(--font-sans);
  letter-spacing: 0.08em;
  text-transform: uppercase;
}

dialog.roomy { width: min(72rem, 100vw - 1rem); max-width: none }

dialog.roomy > header {
  display: flex;
  align-items: center;
  justify-content: space-between;
  gap: 1rem;
}

dialog.roomy h2 { font-size: 1.6rem }

dialog.review .warning { white-space: normal }

/* WindowSize.small_laptop */
@media (width >= 72rem) and (height < 56rem) {
  /* All eight ends of a review show at once. */
  dialog.review { --thumbnail-width: 4rem }
  dialog.review tbody :is(th, td) { padding-block: 2px }
}

@media (prefers-reduced-motion: reduce) {
  * { animation: none !important; transition: none !important }
}
