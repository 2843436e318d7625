import json
import test_tabs { BrowserTab, css, open_tab, wait }
import ../driving {
  costs, fill, intake, left_in, names, open_sample, open_with, promise, save_elsewhere, saved_text,
  totals, type_keys,
}
import ../rules/plan { Plan }
import ../rules/sample { sample_plan }

with test_tabs

// Lines count from 1.
fn fill_line(tab: BrowserTab, line: Int, name: Str, school: Str) {
  tab.type("Name on line {line}", name)
  tab.type("School on line {line}", school)
}

// Each line's name, school and cost.
fn lines(tab: BrowserTab) -> List<Text> {
  (schools, in_all) = (tab.texts(css(".naming option:checked")), tab.texts(css(".in-all-years")))
  List.filled_by(
    in_all.size,
    at => "{tab.value("Name on line {at + 1}")}|{schools[at]}|{in_all[at]}",
  )
}

fn is_open(tab: BrowserTab) -> Bool { tab.is_visible("Name the girls") }

fn problems(tab: BrowserTab) -> List<Text> { tab.texts(css(".naming [role=alert]")) }

fn name_rose_and_tatu(tab: BrowserTab) {
  tab.click("Promise 2 places")
  fill_line(tab, 1, "Rose Mrema", "Tumaini Girls")
  fill_line(tab, 2, "Tatu Ally", "Upendo Day")
}

test "Enter makes the promise as the list opens" {
  tab = open_sample()
  tab.click("Promise 2 places")
  expect lines(tab)
    == ["New scholar 1|To be placed|11,591,168", "New scholar 2|To be placed|11,591,168"]
  tab.press("enter")
  expect not is_open(tab) and names(tab)[11..] == ["New scholar 1", "New scholar 2"]
  expect left_in(tab, 2031) == 3_072_642 and intake(tab) == "0"
  tab.press("ctrl+z")
  expect names(tab).size == 11
}

test "each girl has her line's name, school and cost, and one Undo takes them back" {
  tab = open_sample()
  (before, rows) = (saved_text(tab), tab.texts(css(".scholar")))
  name_rose_and_tatu(tab)
  expect lines(tab) == ["Rose Mrema|Tumaini Girls|10,846,573", "Tatu Ally|Upendo Day|7,042,356"]
  expect saved_text(tab) == before
  tab.click("Make the promise")
  expect names(tab)[11..] == ["Rose Mrema", "Tatu Ally"]
    and tab.texts(css(".scholar"))[..11] == rows
  expect costs(tab, 12)
    == ["1,612,000", "1,708,928", "1,743,540", "1,871,776", "1,885,814", "2,024,515"]
  expect costs(tab, 13) == ["540,800", "594,880", "584,930", "666,822", "2,250,811", "2,404,113"]
  expect tab.texts(css("[data-line='13'] .estimated .cost")) == ["2,250,811", "2,404,113"]
  expect totals(tab, "total")[1] == "13,956,800" and left_in(tab, 2031) == 7_621_454
  expect tab.value("At") == ""
  tab.click("Undo")
  expect names(tab).size == 11 and left_in(tab, 2031) == 16_945_130
  expect saved_text(tab) == before and tab.is_disabled("Undo")
}

test "Cancel or Escape changes nothing, and the next list starts afresh" {
  tab = open_sample()
  before = saved_text(tab)
  name_rose_and_tatu(tab)
  expect is_open(tab)
  if each(true, false) { tab.click("Cancel") } else { tab.press("escape") }
  expect not is_open(tab) and names(tab).size == 11
  expect saved_text(tab) == before and tab.is_disabled("Undo")
  tab.click("Promise 2 places")
  expect lines(tab)[0] == "New scholar 1|To be placed|11,591,168"
}

test "a name that's taken is refused, and the list keeps what was typed" {
  tab = open_sample()
  tab.click("Promise 2 places")
  tab.type("Name on line 1", "grace massawe")
  tab.click("Make the promise")
  expect problems(tab)
    == ["grace massawe is already in the grid. If this is another girl, add a middle name."]
  tab.type("Name on line 1", "Rose Mrema")
  expect problems(tab) == []
  tab.type("Name on line 2", "ROSE MREMA")
  tab.click("Make the promise")
  expect problems(tab)
    == ["ROSE MREMA is on lines 1 and 2. If they're two girls, add a middle name."]
  expect tab.value("Name on line 1") == "Rose Mrema" and tab.value("Name on line 2") == "ROSE MREMA"
  expect tab.is_focused("Name on line 2") and names(tab).size == 11
  tab.type("Name on line 1", " Rose Mrema ")
  tab.type("Name on line 2", "")
  expect tab.attribute("Name on line 2", "placeholder") == "New scholar 2"
  tab.click("Make the promise")
  expect names(tab)[11..] == ["Rose Mrema", "New scholar 2"]
}

test "the lines start at the card's school, and one can be changed" {
  tab = open_sample()
  tab.type("At", "Upendo Day")
  expect intake(tab) == "5"
  tab.type("Scholars to propose", "3")
  tab.click("Promise 3 places")
  expect lines(tab) == List.filled_by(3, at => "New scholar {at + 1}|Upendo Day|7,042,356")
  tab.type("School on line 2", "Tumaini Girls")
  tab.click("Make the promise")
  expect totals(tab, "total")[1] == "14,497,600" and left_in(tab, 2031) == 5_234_022
  expect tab.texts(css(".across option:checked")) == ["Upendo Day"]
}

test "a line offers just the schools that teach their first grade" {
  tab = open_sample()
  tab.type("From", "Form 5")
  expect intake(tab) == "3"
  tab.type("Scholars to propose", "2")
  tab.click("Promise 2 places")
  expect tab.has_text(css(".naming"), "2 places, from Form 5 in 2028 through Form 6.")
  offered: List<Text> = ["Tumaini Girls", "Nuru High", "To be placed"]
  expect tab.texts(css(".naming option")) == offered + offered
  tab.type("School on line 1", "Tumaini Girls")
  tab.type("School on line 2", "Nuru High")
  expect lines(tab)
    == ["New scholar 1|Tumaini Girls|3,342,560", "New scholar 2|Nuru High|3,979,040"]
  tab.click("Make the promise")
  expect left_in(tab, 2031) == 9_623_530 and intake(tab) == "1"
}

test "the list fits a phone" {
  tab = open_sample()
  tab.resize(360, 740)
  tab.type("At", "Upendo Day")
  tab.click("Promise 5 places")
  for part in ["html", ".naming", "#places"] { expect not tab.overflows_horizontally(css(part)) }

  parts = tab.bounding_boxes(css(".naming :is(input, select, .in-all-years, footer button)"))
  expect parts.size == 17
  for at, part in parts {
    expect 0.0 <= part.x and part.x + part.width <= 360.0
    expect not parts[..at].any(other => at < 15 and other.overlaps(part))
  }

  expect tab.bounding_boxes(css(".naming :is(input, select)")).all(field => field.width >= 150.0)
  for line in 1..=5 { tab.click("Name on line {line}") }
  tab.click("Make the promise")
  expect left_in(tab, 2031) == 5_007_970
}

// In 2031 the five at Upendo Day leave 2,007,970 above the cushion. By then a girl at Tumaini Girls
// has cost 4,548,812 more than one of them.
test "a dearer school is refused if it would leave a promise unfunded" {
  tab = open_sample()
  before = saved_text(tab)
  tab.type("At", "Upendo Day")
  tab.click("Promise 5 places")
  fill_line(tab, 3, "Rose Mrema", "Tumaini Girls")
  tab.click("Make the promise")
  expect problems(tab) == [
    "These schools would leave the fund TSh 2,540,842 short of its cushion in 2031. Cancel and propose fewer, or change a school.",
  ]
  expect saved_text(tab) == before and lines(tab)[2] == "Rose Mrema|Tumaini Girls|10,846,573"
  tab.type("School on line 3", "Upendo Day")
  expect problems(tab) == []
  tab.click("Make the promise")
  expect names(tab)[13] == "Rose Mrema" and left_in(tab, 2031) == 5_007_970
}

test "the list is filled in by keys alone, and Enter on a school makes the promise" {
  tab = open_sample()
  tab.press_in("Promise 2 places", "enter")
  type_keys(tab, "Rose")
  for key in ["tab", "tab", "T", "a", "t", "u", "tab", "up", "enter"] { tab.press(key) }
  expect names(tab)[11..] == ["Rose", "Tatu"]
  expect tab.texts(css(".scholar td:nth-child(3)"))[11..] == ["To be placed", "Tumaini Girls"]
}

test "coming back to a half-typed name doesn't replace it" {
  tab = open_sample()
  tab.click("Promise 2 places")
  type_keys(tab, "Ros")
  tab.focus("Cancel")
  tab.focus("Name on line 1")
  type_keys(tab, "e")
  expect tab.value("Name on line 1") == "Rose"
}

test "holding Enter on Promise only opens the list" {
  tab = open_sample()
  tab.focus("Promise 2 places")
  tab.key_down("enter")
  tab.key_repeat("enter")
  tab.key_up("enter")
  expect is_open(tab) and names(tab).size == 11
}

test "a click outside keeps the list, and Ctrl+Z in it leaves the plan alone" {
  tab = open_sample()
  tab.type("Scholars to propose", "1")
  promise(tab, 1)
  tab.type("Scholars to propose", "1")
  tab.click("Promise 1 place")
  tab.press_in("School on line 1", "ctrl+z")
  tab.point_at(css(".naming"), -10.0, -10.0)
  tab.pointer_down()
  tab.pointer_up()
  expect lines(tab) == ["New scholar 2|To be placed|11,591,168"] and names(tab).size == 12
}

test "two open lists can't both use the same room or name" {
  first = open_sample()
  second = open_tab("/")
  for tab in [first, second] { tab.click("Promise 2 places") }
  first.click("Make the promise")
  second.click("Make the promise")
  expect problems(second)[0].starts_with("New scholar 1 is already in the grid.")
  for line in 1..=2 { second.type("Name on line {line}", "") }
  second.click("Make the promise")
  expect problems(second) == ["The plan has changed, and there's no longer room for them."]
  expect names(second).size == 13
}

test "an open list follows another tab's prices, but not its card" {
  tab = open_sample()
  name_rose_and_tatu(tab)
  other = open_tab("/")
  other.type("From", "Form 5")
  other.click("Schools & costs")
  fill(other, "Boarding at Tumaini Girls", "0")
  expect lines(tab) == ["Rose Mrema|Tumaini Girls|6,707,592", "Tatu Ally|Upendo Day|7,042,356"]
  tab.click("Make the promise")
  expect costs(tab, 12)[0] == "988,000"
}

test "a list that hadn't heard of a school's removal is refused once, and brought up to date" {
  tab = open_sample()
  name_rose_and_tatu(tab)
  var changed = sample_plan(2027)
  changed.prices.schools.retain(school => school.name != "Tumaini Girls")
  save_elsewhere(tab, changed, is_heard: false)
  tab.click("Make the promise")
  expect problems(tab) == ["The plan has changed in another tab. Check the list, and try again."]
  expect lines(tab)[0] == "Rose Mrema|To be placed|11,591,168"
  expect saved_text(tab) == json.encode(changed)
  tab.click("Make the promise")
  expect names(tab)[11..] == ["Rose Mrema", "Tatu Ally"]
}

test "in a list of 500, a refusal goes to the line that it's about" {
  set_time_limit(120s)
  tab = open_with(Plan { ..sample_plan(2027), in_bank: 900_000_000_000 })
  (width, height) = each((1280, 720), (360, 740))
  tab.resize(width, height)
  tab.click("Promise 500 places")
  tab.type("Name on line 1", "new scholar 480")
  tab.press("enter")
  wait(1s)
  expect problems(tab)[0].starts_with("New scholar 480 is on lines 1 and 480.")
  expect tab.is_focused("Name on line 480")
  expect tab.bounding_box("Name on line 480").overlaps(tab.bounding_box(css("#places")))
  type_keys(tab, "Eva")
  tab.press("enter")
  added = json.decode<Plan>(saved_text(tab) else "").scholars[11..].map(scholar => scholar.name)
  expect added.size == 500 and added[0] == "new scholar 480" and added[479] == "Eva"
}

test "random use never breaks the list" {
  set_time_limit(120s)
  tab = open_sample()
  tab.type("At", "Upendo Day")
  tab.click("Promise 5 places")
  tab.run_random_steps(40)
}
