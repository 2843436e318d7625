import test_tabs { BrowserTab, TabStorageArea, css, open_tab }
import ./driving { names, open_with, save_elsewhere, saved_text, type_in_cell }
import ./rules/examples { small_plan }

with test_tabs

test "a damaged save is reported, and isn't thrown away" {
  tab = open_tab("/")
  tab.store(:unsent, "promise-planner", "damaged")
  tab.reload()
  expect tab.has_text(css(".alert.danger"), "can't be read")
  type_in_cell(tab, 1, 1, "Rose")
  expect tab.stored(:unsent, "promise-planner.unread") == "damaged"
}

test "an earlier version's damaged save is reported until there's a new one" {
  tab = open_tab("/")
  tab.store(:local, "promise-planner", "damaged")
  tab.reload()
  expect tab.has_text(css(".alert.danger"), "can't be read")
  type_in_cell(tab, 1, 1, "Rose")
  expect tab.count(css(".alert.danger")) == 0 and tab.stored(:local, "promise-planner") == "damaged"
}

test "a save that can't be read is offered as a download, until it's discarded" {
  tab = open_tab("/")
  tab.store(:unsent, "promise-planner", "damaged")
  tab.reload()
  type_in_cell(tab, 1, 1, "Rose")
  tab.reload()
  expect names(tab)[0] == "Rose" and tab.is_visible("Download it")
  tab.click("Download it")
  expect tab.downloads().map(file => file.text()) == ["damaged"]
  tab.click("Discard it…")
  tab.click("Cancel")
  tab.click("Discard it…")
  tab.click("Discard")
  expect not tab.is_visible("Download it")
  tab.reload()
  expect names(tab)[0] == "Rose" and not tab.is_visible("Download it")
}

// Downloads each text that's offered.
fn offered(tab: BrowserTab) -> List<List<u8>> {
  before = tab.downloads().size
  for at in 1..=tab.count(css(".unread li")) {
    tab.click(css(".unread li:nth-child({at}) button", text: "Download it"))
  }

  tab.downloads()[before..].map(file => file.body).sorted()
}

test "each damaged save is offered exactly as it was, whatever happens, until it's discarded" {
  set_time_limit(240s)
  (area, edits) = each<(TabStorageArea, Bool)>((:unsent, true), (:unsent, false), (:local, true))
  damaged: List<Text> = ["\u{feff} \{\"name\": \"Wasichana – é\"\r\n", "", "[]"]
  tab = open_tab("/")
  var kept = List<List<u8>>()
  for at, text in if edits { damaged[..] } else { damaged[..1] } {
    tab.store(if at == 0 { area } else { :unsent }, "promise-planner", text)
    kept = (kept + [text.into_bytes()]).sorted()
    expect offered(tab) == kept
    if edits { type_in_cell(tab, 1, 1, "Rose {at}") }
    expect offered(tab) == kept
    tab.reload()
  }

  other = open_tab("/")
  while not kept.is_empty() {
    tab.click(css(".unread li:first-child button", text: "Discard it…"))
    tab.click("Discard")
    left = offered(tab)
    expect left.size == kept.size - 1 and left.all(text => kept.has(text))
    expect offered(other) == left
    kept = left
  }

  expect names(tab)[0] == if edits { "Rose 2" } else { "Neema Mushi" }
  type_in_cell(tab, 1, 1, "Eva")
  tab.reload()
  expect names(tab)[0] == "Eva" and tab.count(css(".alert")) == 0
}

test "discarding a damaged save leaves a plan that an unheard tab has saved in its place" {
  tab = open_tab("/")
  tab.store(:unsent, "promise-planner", "damaged")
  tab.click("Discard it…")
  save_elsewhere(tab, small_plan(), is_heard: false)
  tab.click("Discard")
  expect saved_text(tab) == json.encode(small_plan()) and offered(tab) == []
}

test "a damaged save stays while there's no room to set it aside" {
  tab = open_tab("/")
  tab.store(:unsent, "promise-planner", "damaged")
  tab.set_storage_full(true)
  type_in_cell(tab, 1, 1, "Rose")
  expect offered(tab) == ["damaged".bytes]
  expect saved_text(tab) == "damaged"
  tab.click("Discard it…")
  tab.click("Discard")
  expect names(tab)[0] == "Rose" and offered(tab) == []
}

test "discarding a save that was damaged while its plan was open keeps that plan" {
  tab = open_with(small_plan())
  tab.store(:unsent, "promise-planner", "damaged")
  expect names(tab) == ["Asha", "Neema"]
  tab.click("Discard it…")
  tab.click("Discard")
  tab.reload()
  expect names(tab) == ["Asha", "Neema"] and offered(tab) == []
}
