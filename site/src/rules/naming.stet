// The list in which the coordinator names the girls of an intake, and picks each one's school.
import ./course { SchoolId }
import ./intake { Gap, Newcomer, admit, cost_through, have_room, largest_intake, max_intake }
import ./names {
  already_in_grid, counts_nobody_twice, girl_key, girl_keys, girl_name, single_spaced,
}
import ./path { Path }
import ./plan { Plan }
import ./prices { Prices }
import ./proposal { Entrants, placeholder_names }
import ./reading { no_school }
import ./refusals { Refusal }

// One place, as it was typed.
pub data Line { name: Text, school: SchoolId? }

// What a line shows, and so what its girl is promised. `cost` is for all her years.
pub data Offer { name: Text, school: Text, first_year: Int, cost: Int, path: Path }

// The name of the school at which she starts.
spec fn first_school(prices: Prices, path: Path) -> Str {
  id = path.course.classes[0].school
  prices.schools.first_where(school => id == school.id)?.name else "To be placed"
}

// Whether a girl on this path has the school, first year and cost that were offered.
spec fn is_as_offered(plan: Plan, path: Path, offer: Offer) -> Bool {
  offer.school == first_school(plan.prices, path)
    and offer.first_year == plan.this_year + path.starts
    and every years: Size {
      path.slot_in(years) is not :finished or offer.cost == cost_through(plan.prices, path, years)
    }
}

fn cost_in_all(prices: Prices, path: Path) -> Int {
  claim every years: Size {
    path.slot_in(years) is not :finished or result == cost_through(prices, path, years)
  }

  var cost = 0
  for year in 0..path.length() {
    invariant cost == cost_through(prices, path, year)

    cost += prices.cost(path.slot_in(year), year).total
  }

  cost
}

fn offer_for(plan: Plan, entrants: Entrants, line: Line, placeholder: Str) -> Offer {
  path = Entrants { ..entrants, school: line.school }.path(plan.prices)
  Offer {
    name: girl_name(line.name) else placeholder,
    school: plan.prices.school_for(path.course.first())?.name else no_school,
    first_year: plan.this_year + path.starts,
    cost: cost_in_all(plan.prices, path),
    path,
  }
}

pub fn offers(plan: Plan, entrants: Entrants, lines: [Line]) -> List<Offer> {
  claim result.size == lines.size
  claim every at, offer in result {
    typed = single_spaced(lines[at].name)
    offer.name == if typed.is_empty() { placeholder_names(plan, lines.size)[at] } else { typed }
  }

  // Only her school is her own. The year and the grades are the card's.
  claim every at, offer in result {
    identical(offer.path, Entrants { ..entrants, school: lines[at].school }.path(plan.prices))
  }

  claim every offer in result { is_as_offered(plan, offer.path, offer) }

  placeholders = placeholder_names(plan, lines.size)
  List.filled_by(lines.size, at => offer_for(plan, entrants, lines[at], placeholders[at]))
}

// A line whose name is on an `earlier` one, or else is in the grid.
pub data Clash { line: Size, earlier: Size? }

// Whether this line's name is in the grid or on an earlier line, whatever its capitals and spaces.
spec fn is_taken(plan: Plan, offered: [Offer], line: Int) -> Bool {
  require 0 <= line < offered.size

  key = girl_key(offered[line].name)
  (any scholar in plan.scholars { girl_key(scholar.name) == key })
    or any earlier in 0..line { girl_key(offered[earlier].name) == key }
}

pub fn first_clash(plan: Plan, offered: [Offer]) -> Clash? {
  claim (result is none) == every line in 0..offered.size { not is_taken(plan, offered, line) }
  claim if result is some(clash) {
    clash.line < offered.size and is_taken(plan, offered, clash.line)
  }

  (in_grid, keys) = (girl_keys(plan), offered.map(offer => girl_key(offer.name)))
  for line, key in keys {
    if in_grid.has(key) { return Clash { line, earlier: none } }
    if keys[..line].find(key) is some(earlier) { return Clash { line, earlier } }
  }

  none
}

fn explain_clash(clash: Clash, name: Str) -> Text {
  earlier = clash.earlier else return already_in_grid(name)
  "{name} is on lines {earlier + 1} and {clash.line + 1}. If they're two girls, add a middle name."
}

fn explain_gap(plan: Plan, entrants: Entrants, count: Size, gap: Gap) -> Text {
  if count > largest_intake(plan, entrants.path(plan.prices)) {
    return "The plan has changed, and there's no longer room for them."
  }

  "These schools {gap.describe(plan)}. Cancel and propose fewer, or change a school."
}

fn newcomers(offered: [Offer]) -> List<Newcomer> {
  offered.map(offer => Newcomer { name: offer.name, path: offer.path })
}

// Makes the promise to each line's girl. `shown` is what the coordinator saw, which may have been
// worked out before another tab changed the plan.
pub fn promise(edit plan: Plan, entrants: Entrants, lines: [Line], shown: [Offer]) {
  require not lines.is_empty()
  claim succeeds
    == (shown == offers(old plan, entrants, lines)
      and have_room(old plan, newcomers(shown))
      and every line in 0..shown.size { not is_taken(old plan, shown, line) })

  // Each girl has what her line showed, in the list's order.
  spec first = (old plan).scholars.size
  claim if succeeds {
    plan.scholars.size == first + shown.size and every at, offer in shown {
      girl = plan.scholars[first + at]
      girl.name == offer.name and girl.path == offer.path and is_as_offered(plan, girl.path, offer)
    }
  }

  // Nothing else changes, nobody is counted twice, and no promise is left unfunded.
  claim if fails { identical(plan, old plan) }
  claim identical(plan, Plan { ..old plan, scholars: plan.scholars })
  claim (old plan).scholars.is_prefix_of(plan.scholars)
  claim counts_nobody_twice(old plan, plan)
  claim if succeeds {
    every years: Size { years == 0 or plan.left_after(years) >= plan.cushion }
  }

  if shown != offers(plan, entrants, lines) {
    fail Refusal { reason: "The plan has changed in another tab. Check the list, and try again." }
  }

  if first_clash(plan, shown) is some(clash) {
    fail Refusal { reason: explain_clash(clash, shown[clash.line].name) }
  }

  admit(edit plan, newcomers(shown)) catch no_room {
    fail Refusal {
      reason: match no_room {
        :too_many => "At most {max_intake} places can be promised at once."
        :short(gap) => explain_gap(plan, entrants, shown.size, gap)
      },
    }
  }
}
