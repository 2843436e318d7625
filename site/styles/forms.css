/* The tabs for income and costs. */
.panel { flex: none; padding: 1rem; border: 1px solid var(--rule); border-radius: 10px; background: var(--surface) }
.panel h2 { margin: 0; font-size: 1.2rem }
.panel hgroup { display: block }
.panel hgroup p { margin: 0; color: var(--muted-foreground); font-size: 0.87rem }
.panel > header { display: flex; flex-wrap: wrap; align-items: center; justify-content: space-between; gap: 0.5rem; margin-bottom: 0.6rem }
.panel td :is(input:not([type="checkbox"]), select) { width: 100%; min-width: 5.5rem }
.panel td:first-child input { min-width: 11rem }

.pairs { display: grid; grid-template-columns: repeat(auto-fill, minmax(var(--least, 17rem), 1fr)); align-items: start; gap: 0.75rem 1rem; margin-top: 0.6rem }
.shillings { min-width: 0; text-align: right; font-variant-numeric: tabular-nums }

.in-all { margin: 0.5rem 0 0; font-size: 0.87rem }

.pairs.exams { --least: 8rem }
.estimates fieldset { display: grid; grid-template-columns: 1fr 1fr; gap: 0.5rem; min-width: 0; margin: 0; padding: 0; border: 0 }
.estimates legend { display: flex; align-items: center; gap: 0.4rem; margin-bottom: 0.2rem; padding: 0 }
.estimates label { min-width: 0; font-weight: 400 }

/* The pledges have seven columns to fit beside the outlook. */
@media (width > 40rem) {
  .pledges :is(th, td) { padding-inline: 0.2rem }
  .pledges td :is(input, button) { font-size: 0.9rem }

  /* Each heading sits over its fields' text. The table takes years for amounts, and would align them right. */
  .pledges th:nth-child(-n + 5) { padding-inline: 0.9rem 0 }
  .pledges th:nth-child(3) { padding-inline: 0 0.9rem }
  .pledges th:is(:nth-child(4), :nth-child(5)) { text-align: start }
  .pledges th:is(:nth-child(4), :nth-child(5)) button { flex-direction: row }
}

.pledges td [role="combobox"] { width: 100% }
.choice [role="combobox"] span { overflow: hidden; text-overflow: ellipsis }

/* A click outside an open list only closes it, unless it ends an entry. The class is presses.stet's. */
.choice.typing .floating-backdrop { pointer-events: none !important }

/* The list that names an intake. Only its lines scroll, so a refusal and the buttons stay in sight. */
dialog.naming { width: 43rem }
.naming form { display: flex; flex-direction: column; width: 100%; max-height: calc(100dvh - 7rem) }
.naming form > p { margin: 0; overflow-wrap: anywhere }
.naming #places { min-height: 7rem }
.naming td :is(input, select) { width: 100%; min-width: 0 }
