import test_tabs { BrowserTab, css, wait }
import ./driving {
  cell, grades, intake, left_in, names, open_on_laptop, saved_text, search_box, type_in_cell,
  type_keys,
}

with test_tabs

// A click as a hand makes it, with time for the page to be drawn while the button is down.
fn press_on(tab: BrowserTab, target: Str) {
  tab.point_at(target, 6.0, tab.bounding_box(target).height / 2.0)
  tab.pointer_down()
  wait(100ms)
  tab.pointer_up()
  wait(100ms)
}

fn line_of(tab: BrowserTab, name: Str) -> Int {
  (names(tab).find(name) else panic("{name} isn't in the grid")) + 1
}

test "a click that ends a new name picks the cell that was pressed, though rows or columns move" {
  set_time_limit(120s)
  (is_sorted, name) = each((true, "Mariamu Juma"), (false, "Asha Juma Mwakalinga"))
  tab = open_on_laptop()
  if is_sorted { tab.click("Scholar") }
  tab.click(cell(line_of(tab, "Asha Juma"), 1))
  type_keys(tab, name)
  press_on(tab, cell(line_of(tab, "Grace Massawe"), 5))
  type_keys(tab, "pause")
  tab.press("enter")
  expect names(tab).has(name) and grades(tab, line_of(tab, "Grace Massawe"))[1] == "Pause"
  expect left_in(tab, 2031) == 18_613_460
}

test "a click that ends an amount switches off the pledge that was pressed, though it moves" {
  tab = open_on_laptop()
  tab.click("Income")
  tab.click(css(".pledges th button", text: "TSh a year"))
  tab.type("Amount from Friends of the fund", "9m")
  press_on(tab, "Count Kahawa Growers' Co-op")
  expect tab.value("Amount from Friends of the fund") == "9,000,000"
  expect not tab.is_checked("Count Kahawa Growers' Co-op")
  tab.click("Scholars")
  expect left_in(tab, 2031) == 7_945_130 and intake(tab) == "0"
}

type Hand = mouse | finger

fn act(tab: BrowserTab, hand: Hand, target: Str) {
  match hand {
    :mouse => press_on(tab, target)
    :finger => tab.tap(target)
  }

  wait(600ms)
}

// Begins an entry, and has the same target pressed with and without Enter first. What's saved and
// shown has to be the same, and so does what the keys then do.
fn expect_as_after_enter(
  hand: Hand,
  keys: Str,
  begin: fn(BrowserTab),
  target: fn(BrowserTab) -> Text,
) {
  var outcomes = List<(Text?, Text)>()
  for presses_enter in [true, false] {
    tab = open_on_laptop()
    begin(tab)
    if presses_enter { tab.press("enter") }
    act(tab, hand, target(tab))
    if not keys.is_empty() {
      type_keys(tab, keys)
      tab.press("enter")
    }

    outcomes.push((saved_text(tab), tab.screen()))
    tab.close()
  }

  expect outcomes[1] == outcomes[0]
}

test "each of a pledge's controls takes a click that ends an entry, as it would after Enter" {
  set_time_limit(180s)
  (hand, control, keys) = each(
    (Hand.mouse, "Name of Kahawa Growers' Co-op", "x"),
    (Hand.mouse, "Whom Kahawa Growers' Co-op is for", "Imani"),
    (Hand.finger, "Last year from Kahawa Growers' Co-op", "2031"),
    (Hand.finger, "Count Kahawa Growers' Co-op", ""),
    (Hand.mouse, "Remove Kahawa Growers' Co-op", ""),
    (Hand.mouse, "Count Friends of the fund", ""),
    (Hand.finger, "Remove Friends of the fund", ""),
  )

  expect_as_after_enter(
    hand,
    keys,
    tab => {
      tab.click("Income")
      tab.click(css(".pledges th button", text: "TSh a year"))
      tab.type("Amount from Friends of the fund", "9m")
    },
    _ => control,
  )
}

// The long name moves the rows and the columns, and Std 7 takes away the "With 2 new" row. A pause
// redraws the cells after it.
test "so does each part of the grid" {
  set_time_limit(180s)
  (hand, column, typed, target, keys) = each(
    (Hand.finger, 1, "Mariamu Juma Mwakalinga", "Grace Massawe", "pause"),
    (Hand.mouse, 1, "Mariamu Juma Mwakalinga", "Grade", ""),
    (Hand.mouse, 2, "Std 7", "Total cost", ""),
    (Hand.mouse, 4, "pause", "Asha Juma", "repeat"),
    (Hand.mouse, 1, "Mariamu", css(".inspector .ghost"), ""),
  )

  expect_as_after_enter(
    hand,
    keys,
    tab => {
      tab.click("Scholar")
      tab.click(cell(1, column))
      type_keys(tab, typed)
    },
    tab => if names(tab).has(target) { cell(line_of(tab, target), 6) } else { target },
  )
}

test "a click reaches her even if the entry that it ends takes away that year's column" {
  tab = open_on_laptop()
  tab.resize(1920, 1080)
  type_in_cell(tab, 11, 5, "pause")
  tab.click(cell(11, 2))
  type_keys(tab, "Form 1")
  press_on(tab, cell(7, 12))
  expect tab.texts(css(".inspector strong")) == ["Grace Massawe in 2034"]
}

test "a double click's keys go to the girl that it began on, though its first half moves the rows" {
  tab = open_on_laptop()
  if each(true, false) { tab.click("Scholar") } else { tab.type(search_box, "a Ju") }

  tab.click(cell(1, 1))
  type_keys(tab, "Mariamu")
  other = names(tab)[1]
  tab.double_click(cell(2, 5))
  type_keys(tab, "Form 9")
  expect tab.value("{other} in 2028") == "Form 9"
}

test "so do those of a double click on a pledge's field" {
  tab = open_on_laptop()
  tab.click("Income")
  tab.click(css(".pledges th button", text: "TSh a year"))
  tab.type("Amount from Friends of the fund", "9m")
  tab.double_click("Name of Kahawa Growers' Co-op")
  expect tab.is_focused("Name of Kahawa Growers' Co-op")
}

test "Promise goes by the entry that its click ends" {
  (amount, lines) = each(("9m", 4), ("1m", 0))
  tab = open_on_laptop()
  tab.click("Income")
  tab.type("Amount from Friends of the fund", amount)
  press_on(tab, "Promise 2 places")
  expect intake(tab) == "{lines}" and tab.count(css("dialog input")) == lines
  expect tab.is_visible("Name the girls") == (lines > 0)
}

test "a button that says what's being typed doesn't do it twice" {
  (typed, button, expected) = each(("r", "Repeat", "Form 2"), ("p", "Pause", "Pause"))
  tab = open_on_laptop()
  tab.click(cell(7, 5))
  type_keys(tab, typed)
  press_on(tab, css(".inspector button", text: button))
  expect grades(tab, 7)[..3] == ["Form 2", expected, "Form 3"]
}

test "sliding off a control before letting go still takes the press back" {
  tab = open_on_laptop()
  tab.click("Income")
  tab.hover("Remove Friends of the fund")
  tab.pointer_down()
  tab.point_at("Remove Kahawa Growers' Co-op", 6.0, 6.0)
  tab.pointer_up()
  expect tab.is_disabled("Undo")
}
