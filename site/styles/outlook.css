/* The column with the tightest year and the intake. */
.outlook {
  grid-area: outlook;
  display: flex;
  flex-direction: column;
  gap: 0.75rem;
  width: 22rem;
  padding: 0.75rem 1.25rem 0.75rem 0;
  overflow-y: auto;
}

.outlook section { padding: 0.85rem 1rem; border: 1px solid var(--rule); border-radius: 10px; background: var(--surface) }
.outlook h2 { margin: 0; color: var(--muted-foreground); font: 700 0.72rem var(--font-sans); letter-spacing: 0.07em; text-transform: uppercase }

.headline { display: flex; flex-wrap: wrap; align-items: baseline; gap: 0 0.6rem; margin: 0; font-weight: 600 }
.headline strong { color: var(--green); font: 700 2.5rem / 1.15 var(--font-heading); font-variant-numeric: lining-nums }
.reason { margin: 0; color: var(--muted-foreground); font-size: 0.85rem; line-height: 1.35 }

.outlook section.short { border-color: var(--red) }
section.short :is(.headline, strong, .reason) { color: var(--red) }

.chart { margin: 0.6rem 0 0; font-size: 0.8rem; font-variant-numeric: tabular-nums }
.chart ol { margin: 0 -0.4rem 0.4rem; padding: 0 }
.chart li { display: grid; grid-template-columns: 2.3rem 1fr 3.6rem; align-items: center; gap: 0.3rem; margin: 0; padding: 0 0.4rem; border-radius: 4px }
.chart li.tightest { background: var(--gold-tint); font-weight: 700 }
.chart li.short { --green: var(--red); color: var(--red) }
.chart li.short.tightest { background: var(--red-tint) }
.chart .brief { text-align: right }
.chart .legend { gap: 0.1rem 0.7rem; font-size: 0.74rem }
.chart .legend span { display: flex; align-items: center; gap: 0.3rem }

.track { position: relative; height: 1.4rem }
.track i { position: absolute; inset-block: 0.28rem; transition: left 0.2s, width 0.2s }
.track .cushion { inset-block: 0 }
.kept { background: var(--green) }
.used { background: repeating-linear-gradient(135deg, var(--gold) 0 3px, #f2b73680 3px 5px) }
.cushion { min-height: 0.8rem; border-left: 1.5px dashed var(--foreground) }

@media (prefers-reduced-motion) { .track i { transition: none } }

.fields { display: grid; grid-template-columns: repeat(3, 1fr); gap: 0.4rem; margin-top: 0.6rem }
.fields .across { grid-column: 1 / -1 }
.intake label { gap: 0.1rem; min-width: 0; font-size: 0.8rem }
.intake select { min-width: 0; min-height: 0; height: 2.1rem; padding-block: 0; font-size: 0.87rem }
.promise { display: grid; gap: 0.4rem; margin-top: 0.7rem }

.assumptions { display: grid; gap: 0.15rem; margin-top: 0.5rem; font-size: 0.8rem; line-height: 1.35 }
.assumptions:empty { display: none }
.assumptions p { margin: 0 }
.assumptions .alert { margin-block: 0.1rem; padding: 0.3rem 0.5rem; font-size: inherit }

/* On a short screen the column is drawn tighter, so that the sample's Promise button is in sight. */
@media screen and (width > 62rem) and (max-height: 52rem) {
  .outlook section { padding-block: 0.6rem }
  .headline strong { font-size: 2.1rem }
  .track { height: 1.2rem }
  .track i { inset-block: 0.2rem }
  .fields label.across { display: flex; flex-flow: row; align-items: center; gap: 0.5rem }
  .fields .across select { flex: 1 }
  .promise { gap: 0.15rem; margin-top: 0.3rem }
}
