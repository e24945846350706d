@import "stet/look";

@palette { color: #ffc65c; gray: cool }

:root {
  --font-heading: "Iowan Old Style", "Palatino Linotype", Palatino, Georgia, serif;
  --radius: 10px;
  --night: #11142b;
  --panel: #1b1f3f;
  --line: #323764;
  --cream: #fff4dc;
  --dim: #b0b4d8;
  --gold: #ffc65c;
  --good: #7fe0a8;
  --bad: #ff8d8d;
  --rain: #a9d8ff;
}

/* The look's own surfaces take the night's colors. */
.page {
  --foreground: #fff4dc;
  --background: #11142b;
  --card: #1b1f3f;
  --popover: #252a52;
  --muted: #252a52;
  --accent: #323764;
  --border: #3d4378;
}

html, body { background: var(--night); color-scheme: dark; }

/* The picture is as large as it can be while the whole page fits in the window. */
.page {
  --side: 19.5rem;
  box-sizing: border-box;
  display: grid;
  gap: 0.75rem;
  align-content: center;
  min-height: 100dvh;
  max-width: max(56rem, (100dvh - 12rem) * 1.59 + var(--side) + 3.75rem);
  margin-inline: auto;
  padding: 0.75rem 1.25rem;
  background: none;
  color: var(--cream);
}

.page > header { display: flex; flex-wrap: wrap; align-items: center; gap: 0.25rem; container-type: inline-size; }
h1 { flex: 1 1 0; min-width: 0; margin: 0; font-size: 1.7rem; line-height: 1.1; }
h1 em { color: var(--gold); font-weight: 400; }
.street-buttons { display: flex; }

main { display: grid; grid-template: auto 1fr / minmax(0, 1fr) var(--side); gap: 0.75rem; }

/* However short the window is, the whole street fits in it, with the buttons that are under it. */
.scene {
  position: relative;
  justify-self: center;
  width: 100%;
  max-width: calc((100svh - 3.5rem) * 1.59);
  container-type: inline-size;
}

/* A swipe on the picture scrolls the page, unless it starts on something that can be dragged.
   `touch-action` does nothing on a group that's inline. */
#stage { display: block; width: 100%; border-radius: 14px; user-select: none; touch-action: manipulation; }
#stage .draggable { display: block; touch-action: none; }
#stage.dragging { cursor: grabbing; }

aside {
  grid-area: 1 / 2 / span 2;
  display: flex;
  flex-direction: column;
  gap: 1rem;
  padding: 1.1rem;
  border-radius: 14px;
  background: var(--panel);
}

h2 { font-family: var(--font-heading); font-size: 1.5rem; line-height: 1.15; }
aside h2 { margin: 0.1rem 0 0.35rem; white-space: pre-wrap; overflow-wrap: anywhere; }
.story { color: var(--dim); }

.eyebrow {
  color: var(--gold);
  font-size: 0.75rem;
  font-weight: 600;
  letter-spacing: 0.12em;
  text-transform: uppercase;
}

/* In their usual corner, the toasts would cover the main button. They scroll if they're taller than
   the window, but a scrollbar would flash as each one slid in. */
.toasts { --toasts-inset: auto auto 1rem 1rem; overflow-y: auto; scrollbar-width: none; }
.toast { overflow-wrap: anywhere; }

/* The only one that has a second button holds a link, which may have over 700 characters. */
.toast:has(button ~ button) { flex-wrap: wrap; justify-content: end; font-size: 0.85rem; }
.toast:has(button ~ button) > span { flex-basis: 28rem; line-height: 1.25; word-break: break-all; }

@media (max-height: 40rem) {
  .toasts:has(button ~ button) { width: min(52rem, 100vw - 2rem); }
}

dialog { color: var(--cream); overflow-wrap: anywhere; }
dialog ul { display: grid; gap: 0.35rem; padding-left: 1.1rem; }
dialog li strong { color: var(--gold); }

/* On a narrow screen the panel goes under the picture, with the shower's button first. */
@media (max-width: 56rem) {
  .page { align-content: start; padding-inline: 0.5rem; }
  main { grid-template: none / minmax(0, 1fr); }
  aside { grid-area: auto; gap: 0.75rem; padding: 0.9rem; }
}

@media (max-width: 40rem) {
  h1 { font-size: 1.1rem; }
  h1 em { display: block; font-size: 0.9rem; }
  .page > header { column-gap: 0; }
  .scene { width: calc(100% + 1rem); margin-inline: -0.5rem; }
  #stage { border-radius: 0; }
}
