// The saved plans that can't be read, which are kept until the coordinator discards them.
import json
import page { StorageArea }
import storage
import ./fund { plan_key }
import ./rules/saved_plans { read_plan }

data Kept { area: StorageArea, name: Text, text: Text }

// Before a slot writes over text that it can't read, it copies that to "KEY.unread", or to
// "KEY.unread.2" and so on. Earlier versions of the page saved in `:local`.
fn find_kept() -> List<Kept> {
  var found = List<Kept>()
  for area in [StorageArea.unsent, :local] {
    for name in Storage.keys(area) {
      text = Storage.get(area, name) else continue
      if name.starts_with("{plan_key}.unread") or (name == plan_key and read_plan(text) is none) {
        found.push(Kept { area, name, text })
      }
    }
  }

  found
}

fn find_texts() -> List<Text> { Set.of(find_kept().map(kept => kept.text)).keys() }

pub var texts = find_texts()

live other_tabs = storage.watch(plan_key, on.outside_change: @texts = find_texts())

// It goes by the text, since that may have been set aside, and a sound plan saved in its place.
pub fn discard(text: Str) {
  for kept in find_kept() {
    if kept.text != text { continue }

    // The plan that's open may have no other copy, so it takes the damaged one's place if it fits.
    is_in_its_place = kept.area == :unsent and kept.name == plan_key
    if is_in_its_place and Storage.set(:unsent, plan_key, json.encode(fund.plan)) { continue }
    _ = Storage.set(kept.area, kept.name, none)
  }

  @texts = find_texts()
}
