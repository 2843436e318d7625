/* The masthead, and where the page's large parts go. */
body { background: var(--paper) }

.app {
  display: grid;
  grid-template: "masthead masthead" auto "workspace outlook" minmax(0, 1fr) / minmax(0, 1fr) auto;
  height: 100dvh;
}

.masthead {
  grid-area: masthead;
  position: relative;
  display: flex;
  align-items: center;
  gap: 0.75rem;
  padding: 0.55rem 1.25rem 0.95rem;
  background: var(--forest);
  color: #fff;
}

/* A border of triangles, as along the hem of a kanga. */
.masthead::after {
  content: "";
  position: absolute;
  inset: auto 0 0;
  height: 7px;
  background: conic-gradient(from 135deg at 50% 0, var(--gold) 90deg, transparent 0) 0 0 / 14px 7px;
}

.masthead hgroup { flex: 1; min-width: 0; display: block }
.masthead h1 { margin: 0; font-size: 1.3rem; line-height: 1.2; color: inherit }
.masthead p { margin: 0; font-size: 0.82rem; color: #bfdcd5; overflow-wrap: anywhere }

.masthead > button { color: #fff }
.masthead > button:is(:hover:enabled, [aria-expanded="true"]) { background: #fff2 }

.masthead > button.invite, .masthead > button.invite:hover:enabled { background: var(--gold); color: #2e2200; font-weight: 600 }

.emblem {
  display: grid;
  place-items: center;
  flex: none;
  width: 2.3rem;
  height: 2.3rem;
  border-radius: 50%;
  background: var(--gold);
  color: var(--forest);
}

.emblem svg { width: 1.35rem; height: 1.35rem }

.workspace {
  grid-area: workspace;
  display: flex;
  flex-direction: column;
  gap: 0.6rem;
  min-height: 0;
  padding: 0.75rem 1.25rem;
}

[role="tabpanel"] { display: flex; flex: 1; flex-direction: column; gap: 0.6rem; min-height: 0; margin: 0; padding: 0 }
[role="tabpanel"]:not(.tab-scholars) { overflow-y: auto }
[role="tablist"] { flex: none; margin: 0 }

/* Where there's room, the grid's toolbar shares a line with the tabs. */
@media (min-width: 78rem) {
  .workspace { position: relative }
  [role="tablist"] { height: 2.5rem; border: 0; box-shadow: none }
  .toolbar { position: absolute; top: 0.75rem; right: 1.25rem }
}

.toolbar { display: flex; flex-wrap: wrap; align-items: center; gap: 0.5rem }
.toolbar .end { margin-inline-start: auto }
.workspace .empty { border: 1px dashed var(--border); border-radius: 10px }

.unread { display: grid; flex: none; gap: 0.4rem; max-height: 8rem; margin: 0; padding: 0; overflow-y: auto }
.unread li { display: flex; flex-wrap: wrap; align-items: center; gap: 0.4rem; margin: 0; padding-block: 0.4rem }
.unread span { flex: 1 1 14rem }

dialog form { width: min(26rem, 100%) }
dialog .pasted { min-height: 9rem; max-height: 40vh }
