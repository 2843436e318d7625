import ./editing { change_scholar }
import ./enrolling { enroll, with_list }
import ./examples { small_plan }
import ./naming { Line, offers, promise }
import ./proposal { Entrants }
import ./typing { typed_into }

// Every kind that can be inside a pasted line's cell.
const spaces: List<Text> = [
  " ", "\u{a0}", "\u{1680}", "\u{2000}", "\u{2001}", "\u{2002}", "\u{2003}", "\u{2004}", "\u{2005}",
  "\u{2006}", "\u{2007}", "\u{2008}", "\u{2009}", "\u{200a}", "\u{200b}", "\u{202f}", "\u{205f}",
  "\u{3000}", "\u{feff}",
]

fn run_of(kinds: [u8]) -> Text { kinds.map(kind => spaces[Int(kind) % spaces.size]).join("") }

type Way = pasted | added | promised | renamed

// The name that the last girl in the grid is given, or none if it's refused.
fn given(typed: Str, way: Way) -> Text? {
  var plan = Plan { ..small_plan(), in_bank: 90_000 }
  plan.scholars[0].name = "Asha\u{a0}Rose  Juma"
  lines = [Line { name: typed, school: none }]
  {
    match way {
      :pasted => plan = with_list(plan, "{typed}, Form 1")
      :added => enroll(edit plan, typed, :form1, none)
      :promised => promise(edit plan, Entrants {}, lines, offers(plan, Entrants {}, lines))
      :renamed =>
        change_scholar(edit plan, 2, (girl, prices) => typed_into(girl, prices, :name, typed))
    }
  } catch _ {
    return none
  }

  plan.scholars.last()?.name
}

test "any run of any spaces counts as one, however a girl gets her name" (
  way: Way,
  at_ends: List<u8>,
  first: u8,
  others: List<u8>,
) {
  (end, gap) = (run_of(at_ends), run_of([first] + others))
  expect given("{end}asha{gap}ROSE{gap}Juma{end}", way) is none
  expect given("{end}Asha{gap}Juma{end}", way) == "Asha Juma"
  expect given("{end}AshaRose{gap}Juma{end}", way) == "AshaRose Juma"
}

test "spaces alone are no name" (way: Way, kinds: List<u8>) {
  expect given(run_of(kinds), way) == if way is :promised { some("New scholar 1") } else { none }
}
