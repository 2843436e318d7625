// When two names are the same girl's.
import unicode

// Unicode doesn't count this among the spaces, but it hides in pasted text as they do.
const zero_width_space = "\u{200b}"

// It has one plain space between its words, and none at either end.
pub fn single_spaced(name: Str) -> Text {
  unicode.words(name.replace(zero_width_space, " ")).join(" ")
}

// Two names have the same key if they differ only by their capitals or their spaces.
pub fn girl_key(name: Str) -> Text { unicode.name_key(single_spaced(name)) }
