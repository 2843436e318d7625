// Keeps the page still under a press that ends an entry.
//
// A browser moves the focus as the button goes down. That saves the entry, which can move rows and
// columns, and the button then comes up over something else. So the focus waits for the click.
import browser

// An entry that isn't in an <input> is only known by this class, which ChoiceField has while it's
// being typed into.
pub const typing_class: Literal = "typing"

const entries = "input:focus, .{typing_class} :focus"

// A field or a <select> isn't one of these, since it has answered by the time that anything moves.
const controls = "button, [type=checkbox], [role=gridcell]"

// The control that's being pressed while an entry is open elsewhere. Enter in a form makes a click
// too, but its count, or `detail`, is 0.
fn pressed(event: MouseEvent) -> Element? {
  entry = try document.query_selector(entries)
  control = try event.target?.as<Element>()?.closest(controls)
  if event.button != 0 or event.detail == 0 or control.contains(entry) { none } else { control }
}

// Whether a double click's first half has moved another field under its second. Stet drops that
// click, but the field would still get the focus, and with it whatever is typed next.
fn has_strayed(event: MouseEvent) -> Bool {
  event.detail > 1
    and event.target?.as<Element>()?.matches(":is(input, select):not(:focus)") == true
}

pub fn hold_still() {
  document.on_mousedown(event => {
    if pressed(event) is not none or has_strayed(event) { event.prevent_default() }
  })

  document.on_click(
    event => pressed(event)?.closest("button, input, [tabindex]")?.focus(prevent_scroll: true),
    capture: true,
  )
}
