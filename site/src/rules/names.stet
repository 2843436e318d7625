// The rules for names: how a typed one is saved, and when two are the same.
import unicode
import ./plan { Plan }
import ./refusals { Refusal }

// Unicode doesn't count this among the spaces, but it hides in pasted text as they do.
const zero_width_space = "\u{200b}"

// It has one plain space between its words, and none at either end.
pub fn single_spaced(text: Str) -> Text {
  unicode.words(text.replace(zero_width_space, " ")).join(" ")
}

// Two texts have the same key if they differ only by their capitals or their spaces.
pub fn words_key(text: Str) -> Text { unicode.name_key(single_spaced(text)) }

fn refuse_blank() -> never { fail Refusal { reason: "Type a name." } }

// The name that's saved for a fund, a donor or a school, which keeps the spaces inside it.
pub fn checked_name(typed: Str) -> Text {
  name = unicode.trim(typed)
  if name.is_empty() { refuse_blank() }
  name
}

// Unlike a girl's, a school's inner spaces count. They're saved as they were typed, so a plan may
// have two schools that differ only by those, and each has to be found by its own name.
pub fn school_key(name: Str) -> Text { unicode.name_key(name) }

// The name that's saved for a girl, however she gets it. It's none if only spaces were typed.
pub fn girl_name(typed: Str) -> Text? {
  name = single_spaced(typed)
  if name.is_empty() { none } else { name }
}

pub fn checked_girl_name(typed: Str) -> Text { girl_name(typed) else refuse_blank() }

// A stray space mustn't let a girl be counted twice.
pub fn girl_key(name: Str) -> Text { words_key(name) }

pub fn girl_keys(plan: Plan) -> Set<Text> {
  Set.of(plan.scholars.map(scholar => girl_key(scholar.name)))
}

spec fn are_namesakes(plan: Plan, one: Int, other: Int) -> Bool {
  0 <= one < other < plan.scholars.size
    and girl_key(plan.scholars[one].name) == girl_key(plan.scholars[other].name)
}

// Two rows share a name only if they did already, as they may in an older plan.
pub spec fn counts_nobody_twice(before: Plan, after: Plan) -> Bool {
  every other in 0..after.scholars.size {
    every one in 0..other {
      not are_namesakes(after, one, other) or are_namesakes(before, one, other)
    }
  }
}

pub fn already_in_grid(name: Str) -> Text {
  "{name} is already in the grid. If this is another girl, add a middle name."
}

pub fn refuse_twice(name: Str) -> never { fail Refusal { reason: already_in_grid(name) } }
