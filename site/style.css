@import "stet/look";

@palette { color: #2c6a4a; gray: warm }

:root {
  --forest: #182e25;
  --glass: #182e25dd;
  --moss: #b4cbaa;
  --gold: #ffcf4a;
  --paper: #faf4e4;
  --ink: #2d3328;
  --pencil: #696a58;
  --rule: #ddd3b8;
  --font-heading: "Iowan Old Style", "Palatino Linotype", Georgia, "DejaVu Serif", serif;
  --font-size: 15px;
}

body { background: var(--paper); color: var(--ink); }
h1, h2, h3 { font-family: var(--font-heading); }

.game {
  display: grid;
  grid-template: "notices notices" auto "course notebook" minmax(16rem, 1fr) "controls notebook" auto / minmax(0, 1fr) 23rem;
  height: 100dvh;
  outline: none;
}

.notices { grid-area: notices; background: var(--gold); color: var(--forest); }

.notices :is([role=alert], [role=status]) {
  display: flex;
  align-items: center;
  justify-content: center;
  gap: 1rem;
  margin: 0;
  padding: 0.35rem 1rem;
  line-height: 1.25;
}

.notices button { flex: none; background: var(--forest); color: var(--paper); }

.course {
  grid-area: course;
  position: relative;
  overflow: hidden;
  background: #7cb04f;
  user-select: none;
}

.notebook {
  grid-area: notebook;
  display: grid;
  align-content: start;
  gap: 0.7rem;
  padding: 1rem 1.2rem;
  background: var(--paper);
  overflow-y: auto;
  box-shadow: inset 0.6rem 0 0.6rem -0.6rem #0005;
}

h1 { margin: 0; font-size: 1.35rem; font-style: italic; text-align: center; }

dialog { background: var(--paper); color: var(--ink); }
dialog h2 { font-size: 1.5rem; }
dialog.spread { width: min(74rem, 100vw - 1rem); max-width: none; }
dialog.spread:has(.next-hole) { display: flex; flex-direction: column; width: min(86rem, 100vw - 1rem); }

@media (max-width: 56rem) {
  .game {
    grid-template: "notices" "course" max(16rem, 100svh - 15.5rem) "controls" "notebook" / minmax(0, 1fr);
    height: auto;
  }

  .notebook { padding: 0.6rem max(1rem, 50vw - 14rem) 1.5rem; box-shadow: none; }
}
