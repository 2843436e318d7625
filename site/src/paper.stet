// Whether the page is being drawn for paper, by the Plan menu or by the browser's own Print.
import browser

// The event comes before the page is laid out for paper. The styles can outlast it, since some
// browsers lay the page out again when the paper is changed.
var has_begun = false
var has_print_styles = false

pub live is_printing = @has_begun or @has_print_styles

task listen {
  window.on_beforeprint(_ => @has_begun = true)
  window.on_afterprint(_ => @has_begun = false)
  window.match_media("print").on_change(change => @has_print_styles = change.matches)
}
