// Which of a list's choices some typed text means.
import text_search
import ./names { single_spaced, words_key }

// Capitals, accents and extra spaces don't count, but a space at the end finishes a word.
fn begins(label: Str, typed: Str) -> Bool {
  end = if typed.ends_with(" ") { " " } else { "" }
  text_search.fold("{single_spaced(label)} ")
    .starts_with(text_search.fold("{single_spaced(typed)}{end}"))
}

// A whole name comes before one that it only begins. After that, the choice that's already made
// comes first, so that a few letters don't change it.
pub fn choice_for(typed: Str, labels: [Text], present: Size?) -> Size? {
  claim (result is none) == every label in labels { not begins(label, typed) }
  claim if result is some(at) { at < labels.size and begins(labels[at], typed) }

  // A choice that's typed in full is never passed over for one that only starts like it.
  claim if result is some(at) and words_key(labels[at]) != words_key(typed) {
    every label in labels {
      not begins(label, typed) or words_key(label) != words_key(typed)
    }
  }

  is_whole = labels.any(label => begins(label, typed) and words_key(label) == words_key(typed))
  fits = labels.map(
    label => begins(label, typed) and (not is_whole or words_key(label) == words_key(typed))
  )

  if present is some(at) and fits.get(at) == true { at } else { fits.find(true) }
}
