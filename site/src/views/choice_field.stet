// A list to pick from, which can also be typed into as a field is.
//
// A <select> would make a change at each choice that the keys pass on the way. A menus.Select alone
// forgets what was typed after a moment, stays on a near miss, and drops the entry at Tab.
import browser
import page
import widgets/list_keys
import widgets/menus
import widgets/toasts
import ../presses { typing_class }
import ../rules/choosing { choice_for }

pub data Choice<T> { value: T, label: Text }

fn is_character(event: KeyboardEvent) -> Bool {
  is_shortcut = event.ctrl_key or event.meta_key or event.alt_key
  event.key.char_count() == 1 and (not is_shortcut or event.get_modifier_state("AltGraph"))
}

pub view ChoiceField<T: Copy + Key + Owned>(
  choices: [Choice<T>],
  chosen: T,
  on.pick: T,
  ...menus.Select,
) {
  var id: HtmlName = "choice-{page.uuid()}"
  var typed = ""

  // The arrows can go on from what was typed, and then the entry is whatever they've marked.
  var is_steered = false
  var marked: T? = none

  live present = choices.find_where(choice => choice.value == chosen)
  live found = if @typed.is_empty() {
    none
  } else {
    choice_for(@typed, choices.map(choice => choice.label), @present)
  }

  live highlighted = if @found is none { @present } else { @found }

  fn retype(text: Str) {
    (@typed, @is_steered) = (text, false)
    menus.open_menu(@id)
  }

  fn finish() {
    if @typed.is_empty() { return }
    if @is_steered and @marked is some(value) {
      on.pick(value)
    } else if @found is some(at) {
      on.pick(choices[at].value)
    } else {
      toasts.show("Nothing matched “{@typed}”, so nothing was changed.", kind: :warning)
    }

    @typed = ""
    menus.close_menu()
  }

  fn press(event: KeyboardEvent) {
    if is_character(event) and (event.key != " " or not @typed.is_empty()) {
      retype("{@typed}{event.key}")
    } else if @typed.is_empty() {
      return
    } else if event.key == "Backspace" {
      retype(@typed.first_bytes(@typed.size - 1))
    } else if event.key is "Enter" | "Tab" {
      // Tab goes on from the button. The Select would have Shift+Tab stop there.
      document.get_element_by_id(@id)?.focus()
      finish()
    } else {
      if event.key == "Escape" { @typed = "" }
      if list_keys.move_for(event.key, :column) is not none { @is_steered = true }
      return
    }

    event.stop_propagation()
    if event.key != "Tab" { event.prevent_default() }
  }

  // It captures the keys, to have them before the Select does.
  fn listen(field: HTMLElement) {
    field.on_keydown(event => press(event), capture: true)
    field.on_focusout(event => if not field.contains(event.related_target?.as<Node>()) { finish() })
  }

  // The class tells presses.stet that an entry is open, so that a click elsewhere isn't lost.
  <div
    class="choice {if @typed.is_empty() { "" } else { typing_class }}"
    on.mount={listen(element)}
  >
    <menus.Select id={@id} ...>
      view label() {
        <span>
          if not @typed.is_empty() { {@typed} } else if @present is some(at) { {choices[at].label} }
        </span>
      }
      for at, choice in choices key choice.value {
        <menus.Option
          selected={at == @highlighted}
          autofocus={at == @highlighted}
          on.focus={@marked = choice.value}
          on.click={
            @typed = ""
            on.pick(choice.value)
          }
        >
          {choice.label}
        </menus.Option>
      }
    </menus.Select>
  </div>
}
