@import "stet/look";

@palette { color: #ffc94d }

:root {
  --font-heading: Georgia, "Times New Roman", serif;
  --background: light-dark(#fff, #120d26);
  --foreground: light-dark(#38261c, #fff3d6);
  --popover: light-dark(#fff, #2c2252);
  --card: light-dark(#fff, #2c2252);
  --border: #4a3d7a;
  --muted-foreground: light-dark(#38261c, #bdb2d9);
  --cream: #fff3d6;
  --gold: #ffc94d;
  --red: #e5484d;
  --mint: #5eead4;
  --night: #1b1436;
  --plum: #2c2252;
  --edge: #4a3d7a;
  --dim: #bdb2d9;
}

h2, h3 { font-family: var(--font-heading); }

/* The striped awning along the top of the page. */
body::before {
  content: "";
  display: block;
  height: 22px;
  background: repeating-linear-gradient(90deg, var(--red) 0 40px, var(--cream) 40px 80px);
  mask: radial-gradient(21px 18px at 50% 3px, #000 96%, transparent) 0 0 / 40px 100%;
}

/* The page is never so wide that the canvas would push its controls out of the window. */
.fair {
  max-width: max(68rem, (100dvh - 13rem) * 1200 / 680 + 22rem);
  margin: 0 auto;
  padding: 0.5rem 1rem 1rem;
}

.fair > header {
  display: flex;
  flex-wrap: wrap;
  align-items: center;
  gap: 0.5rem 1rem;
  margin-bottom: 0.75rem;
}

h1 {
  margin: 0 auto 0 0;
  color: var(--gold);
  font-size: 1.9rem;
  text-shadow: 0 2px 0 #9c2f3a, 0 0 24px #ffc94d55;
}

h1 em { color: var(--cream); font-weight: 400; }

h1 small {
  color: var(--cream);
  font-size: 0.8rem;
  letter-spacing: 0.25em;
  text-shadow: none;
  text-transform: uppercase;
}

[role="tablist"] { gap: 0.35rem; overflow: visible; border: 0; box-shadow: none; }

[role="tab"] {
  position: relative;
  justify-content: center;
  width: 2.35rem;
  height: 2.35rem;
  min-height: 0;
  margin: 0;
  padding: 0;
  border: 2px solid var(--edge);
  border-radius: 50%;
  background: var(--plum);
  box-shadow: none;
  color: var(--cream);
  font-weight: 700;
}

[role="tab"][aria-selected="true"] { border-color: var(--gold); background: var(--cream); color: var(--night); }

.booth {
  display: grid;
  grid-template: "playbill playbill" "frame ticket" "controls ticket" / minmax(0, 1fr) clamp(16rem, 23vw, 20rem);
  gap: 0.75rem 1rem;
  margin: 0;
  padding: 0;
}

.frame {
  grid-area: frame;
  position: relative;
  overflow: hidden;
  border-radius: 14px;
  box-shadow: 0 0 0 2px var(--edge), 0 12px 40px #0008;
}

.beside { grid-area: ticket; display: flex; flex-direction: column; gap: 0.5rem; min-width: 0; min-height: 0; }

.group { display: flex; gap: 2px; padding: 3px; border-radius: 12px; background: var(--plum); }

.group button {
  height: 2.35rem;
  padding: 0 0.65rem;
  border: 0;
  border-radius: 9px;
  background: none;
  box-shadow: none;
  color: var(--cream);
}

.group button:enabled:hover { background: var(--edge); }
.group button:enabled[aria-pressed="true"] { background: var(--cream); color: var(--night); }

.extras { display: flex; }

.frame:has(:focus-visible) { outline: 3px solid var(--gold); }

canvas { display: block; width: 100%; aspect-ratio: 1200 / 680; cursor: crosshair; touch-action: none; }

canvas.arranging { cursor: grab; }

.refusal {
  position: absolute;
  inset: auto 0.5rem 0.3rem;
  width: fit-content;
  margin: 0 auto;
  padding: 0.2rem 0.8rem;
  border: 2px solid var(--cream);
  border-radius: 8px;
  background: #a32733;
  color: var(--cream);
  font: 700 0.95rem var(--font-heading);
  pointer-events: none;
}

.medal {
  position: absolute;
  inset: auto -6px -6px auto;
  width: 1.15rem;
  border-radius: 50%;
  background: var(--mint);
  color: var(--night);
  font-size: 0.8rem;
  line-height: 1.15rem;
  text-align: center;
}

.medal.gold { background: var(--gold); }

.turn-phone { display: none; margin: 0; padding: 0.3rem; background: #191330; color: var(--dim); text-align: center; }

@media (max-width: 60rem) {
  h1 { font-size: 1.4rem; }
  h1 small { font-size: 0.6rem; }
  .booth { grid-template: "playbill" "frame" "controls" "ticket" / minmax(0, 1fr); }
  .frame { justify-self: center; width: min(100%, (100dvh - 4.5rem) * 1200 / 680); }

  /* The picture may have scrolled out of sight. */
  .refusal { position: fixed; z-index: 1; }
}

@media (max-width: 40rem) and (orientation: portrait) {
  .fair { padding-inline: 0.5rem; }
  .fair > header { column-gap: 0.5rem; }
  h1 small { display: block; }
  .turn-phone { display: block; }
  [role="tablist"] { order: 1; justify-content: space-between; width: 100%; }
}

/* A phone held sideways has the controls and the ticket beside the picture, so that all of it fits. */
@media (max-height: 30rem) and (min-width: 40rem) {
  body::before { display: none; }
  .fair { display: grid; grid-template-rows: auto minmax(0, 1fr); height: 100dvh; padding: 0.25rem 0.5rem 0.4rem; }
  .fair > header { column-gap: 0.5rem; margin-bottom: 0.25rem; }
  h1 { font-size: 1.1rem; }
  h1 small { font-size: 0.55rem; }
  [role="tab"], .extras > button { width: 2rem; height: 2rem; min-height: 0; }

  .booth {
    grid-template:
      "beats beats" auto "frame title" auto "frame controls" auto "frame ticket" minmax(0, 1fr)
      / min(100% - 17.25rem, (100dvh - 5rem) * 1200 / 680) minmax(0, 1fr);
    gap: 0.35rem 0.5rem;
    height: 100%;
  }

  .refusal { position: absolute; }
  .beside { gap: 0.3rem; }
  .group { flex-grow: 1; padding: 2px; }
  .group button { flex-grow: 1; height: 2.1rem; min-height: 0; }
  .frame { align-self: start; width: 100%; }
}

@media (max-height: 30rem) and (min-width: 40rem) and (max-width: 46rem) {
  h1 small { display: none; }
}

@media (max-height: 30rem) and (min-width: 50rem) {
  .fair:has(.tale-bar) h1 { opacity: 0; }
}
