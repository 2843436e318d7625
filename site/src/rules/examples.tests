// A small fund whose figures are easy to work out by hand. Several test files share it.
import ./course { Course }
import ./grades { Grade }
import ./path { Path }
import ./plan { Amount, CalendarYear, Plan, Pledge, Scholar }
import ./prices { Prices, Rates, School }
import ./sample { sample_plan }

pub const hill = 1
pub const lake = 2
pub const town = 3

pub fn small_prices() -> Prices {
  Prices {
    schools: [
      School {
        id: hill,
        name: "Hill Girls",
        teaches: :secondary,
        rates: Rates { fees: 1000, boarding: 500 },
      },
      School {
        id: lake,
        name: "Lake Day",
        teaches: :o_level,
        rates: Rates { fees: 300, boarding: 0 },
      },
      School {
        id: town,
        name: "Lamu Primary",
        teaches: :primary,
        rates: Rates { fees: 100, boarding: 0 },
      },
    ],
    estimates: [
      Rates { fees: 150, boarding: 0 },
      Rates { fees: 700, boarding: 200 },
      Rates { fees: 1200, boarding: 800 },
    ],
    exam_fees: [1, 7, 20, 40, 60],
  }
}

pub fn scholar(id: Int, name: Str, grade: Grade, school: Int?) -> Scholar {
  Scholar { id, name, path: Path { course: Course(grade, :form6, school) } }
}

//           2027   2028   2029   2030
// Asha     1,500  1,540  1,500  1,560
// Neema      340  2,000  2,060
// Pledged  3,000  3,000  3,000  3,000
// Left     2,160  1,620  1,060  2,500
pub fn small_plan() -> Plan {
  Plan {
    name: "Test fund",
    this_year: 2027,
    in_bank: 1000,
    scholars: [scholar(1, "Asha", :form3, hill), scholar(2, "Neema", :form4, lake)],
    pledges: [Pledge { id: 1, donor: "Rotary", amount: 3000, first: 2027, last: 2030 }],
    prices: small_prices(),
  }
}

// The ids of some of the sample's scholars.
pub const neema = 1
pub const rehema = 2
pub const asha = 4
pub const furaha = 5
pub const naserian = 9
pub const subira = 10
pub const imani = 11

// It runs from 2027 until she finishes, unless it says otherwise.
pub fn sponsor(
  donor: Str,
  girl: Int,
  amount: Amount,
  first: CalendarYear = 2027,
  last: CalendarYear? = none,
  held: Amount = 0,
) -> Pledge {
  Pledge { id: 0, donor, amount, first, last, purpose: :scholar(girl), held }
}

// The 2027 sample. These pledges come after its own four, so the first has id 5.
pub fn sample_with(added: [Pledge]) -> Plan {
  var plan = sample_plan(2027)
  for pledge in added {
    plan.pledges.push(Pledge { ..pledge, id: plan.pledges.size + 1 })
  }

  plan
}
