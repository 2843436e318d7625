/* The grid of scholars and years. */
.sheet {
  --name-width: 9.4rem;
  min-height: 0;
  overflow: auto;
  border: 1px solid var(--rule);
  border-radius: 10px;
  background: var(--surface);
  font-variant-numeric: tabular-nums;
}

.sheet table { width: 100%; margin: 0; border-collapse: separate; border-spacing: 0; font-size: 0.87rem }

.sheet :is(th, td) {
  position: relative;
  padding: 0 0.55rem;
  border: 0;
  background: var(--surface);
  white-space: nowrap;
  vertical-align: middle;
}

.sheet tr > :first-child { position: sticky; left: 0; z-index: 1; padding-left: 0.8rem; border-right: 1px solid var(--rule) }
.sheet thead { position: sticky; top: 0; z-index: 2 }
.sheet thead th { height: 2.3rem; border-bottom: 1px solid var(--rule) }
.sheet thead .year { min-width: 5.7rem; width: 11%; padding-right: 0.6rem; text-align: right; color: var(--foreground); font-weight: 700 }
.sheet thead button { min-height: 0; padding: 0; border: 0; background: none; box-shadow: none; font-weight: 700 }
.sheet thead .tightest { background: var(--gold-tint) }

.sheet .scholar { height: 2.85rem }
.sheet tbody td { cursor: cell; scroll-margin: 2.5rem 1rem var(--totals-height) var(--name-width) }
.sheet .name { min-width: var(--name-width); font-weight: 600 }
.sheet .words { display: block; max-width: 10rem; overflow: hidden; text-overflow: ellipsis }
.sheet .name > svg { position: absolute; top: calc(50% - 0.5rem); right: 0.3rem; width: 1rem; height: 1rem; color: var(--green) }
.sheet .name:has(> svg) .words { padding-right: 0.9rem }
.sheet .current > td { background: var(--paper) }
.sheet tbody .year { padding: 0 }

.ribbon {
  position: relative;
  display: grid;
  align-content: center;
  justify-items: end;
  height: 2.25rem;
  margin-left: 2px;
  padding: 0 0.55rem;
  line-height: 1.2;
}

.ribbon b { display: flex; align-items: center; gap: 0.25rem; font-weight: 600 }
.ribbon svg { width: 0.95rem; height: 0.95rem }
.ribbon .cost { font-size: 0.78rem; opacity: 0.8 }
.ribbon.first { border-start-start-radius: 6px; border-end-start-radius: 6px }
.ribbon.last { margin-right: 2px; border-start-end-radius: 6px; border-end-end-radius: 6px }
.ribbon.repeat { background-image: linear-gradient(#8884, #8884) }
.ribbon.estimated .cost { font-style: italic }
.ribbon.estimated .cost::before { content: "≈ " }

/* The name of a new school sits on the ribbon's upper edge, like a flag. */
.ribbon small {
  position: absolute;
  top: -0.55rem;
  left: 0;
  max-width: 100%;
  padding: 0 0.3rem;
  overflow: hidden;
  border-radius: 4px 4px 4px 0;
  background: var(--forest);
  color: #fff;
  font-size: 0.66rem;
  line-height: 1.2;
  text-overflow: ellipsis;
}

.ribbon.estimated small { background: var(--gold); color: #2e2200 }

[data-stage="primary"] { background-color: var(--primary-school) }
[data-stage="o_level"] { background-color: var(--o-level) }
[data-stage="a_level"] { background-color: var(--a-level) }

.paused {
  justify-items: center;
  background: repeating-linear-gradient(135deg, var(--rule) 0 2px, transparent 2px 7px);
}

.waiting { border-top: 2px dotted var(--rule) }
.exam { display: inline-block; width: 0.42rem; height: 0.42rem; rotate: 45deg; background: #c2571a }

/* The cursor is scrolled clear of the totals. Each group of them in total_rows.stet takes the height
   of its rows, which sheet.stet counts, and a little to spare. The usual ones leave room for one
   more, which is "With N new". */
.sheet {
  --total-row-height: 1.8rem;
  --usual-height: calc((var(--usual-totals) + 1) * var(--total-row-height) + 0.8rem);
  --parts-height: 0rem;
  --sponsors-height: 0rem;
  --totals-height: calc(var(--usual-height) + var(--parts-height) + var(--sponsors-height));
}

.sheet:has([data-group="part"]) { --parts-height: calc(var(--part-totals) * var(--total-row-height) + 0.1rem) }
.sheet:has([data-group="sponsors"]) { --sponsors-height: calc(var(--sponsors-totals) * var(--total-row-height) + 0.4rem) }

.sheet tfoot { position: sticky; bottom: 0; z-index: 2 }
.sheet tfoot :is(th, td) { height: var(--total-row-height); background: var(--paper); color: var(--foreground); font-size: 0.82rem; font-weight: 400 }
.sheet tfoot tr:first-child > * { border-top: 1px solid var(--rule) }
.sheet tfoot :is(.total, .left) > :not(.note) { font-weight: 700 }
.sheet tfoot [data-group="part"] > *, .sheet tfoot .note { color: var(--muted-foreground) }
.sheet tfoot button { display: flex; align-items: center; gap: 0.2rem; font: inherit }
.sheet tfoot .amount { text-align: right }
.sheet tfoot .tightest { background: var(--gold-tint) }
.sheet tfoot .short { background: var(--red-tint); color: var(--red) }

/* With no room for three scholars above them, the totals scroll with the rows. */
.sheet.cramped tfoot { position: static; scroll-margin-top: 2.5rem }
.sheet.cramped tbody td { scroll-margin-bottom: 0 }

/* The cursor takes the place of a focus ring round the whole grid. */
.sheet table:has(.current):focus-visible { outline: none }
.sheet table:focus-visible { outline-offset: -2px }

.sheet td[aria-selected="true"]::after {
  content: "";
  position: absolute;
  inset: 2px -1px 2px 0;
  border: 2px solid var(--muted-foreground);
  border-radius: 6px;
  pointer-events: none;
}

.sheet:focus-within td[aria-selected="true"]::after { border-color: var(--primary-text) }

.cell-editor {
  position: absolute;
  inset: 2px 0;
  width: 100%;
  min-width: 0;
  height: auto;
  padding: 0 0.5rem;
  background: var(--surface);
}

.legend { display: flex; flex-wrap: wrap; gap: 0.2rem 1rem; margin: 0; padding: 0; color: var(--muted-foreground); font-size: 0.78rem }
.legend li { display: flex; align-items: center; gap: 0.35rem; margin: 0 }
.legend svg { width: 0.95rem; height: 0.95rem }

/* Beside the outlook the key keeps to one line, which leaves the grid its height. */
@media screen and (min-width: 78rem) {
  ul.legend { flex-wrap: nowrap; column-gap: 0.65rem; white-space: nowrap }
  .legend li:not(:last-child) { flex: none }
  .legend li:last-child { display: block; overflow: hidden; text-overflow: ellipsis }
}

.swatch { width: 1.1rem; height: 0.75rem; border-radius: 3px }

.inspector {
  display: flex;
  flex: none;
  align-items: center;
  gap: 0.4rem 1rem;
  min-height: 3.3rem;
  padding: 0.3rem 0.8rem;
  border: 1px solid var(--rule);
  border-radius: 10px;
  background: var(--surface);
  font-size: 0.87rem;
}

/* There's room for who pays, so that the grid doesn't move as a sponsored girl's year is picked. */
.inspector.with-payers { min-height: 4.4rem }

.inspector p { flex: 1; min-width: 0; margin: 0; line-height: 1.35; overflow-wrap: anywhere }
.inspector .detail { display: block; color: var(--muted-foreground); font-size: 0.82rem }
.inspector .actions, .inspector label { display: flex; align-items: center; gap: 0.4rem; white-space: nowrap }
.inspector.refused { border-color: var(--red); background: var(--red-tint); color: var(--red) }
.inspector [role="alert"] { display: flex; align-items: center; gap: 0.5rem }
