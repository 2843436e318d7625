// The plan that a first visit shows. Its girls, schools, donors and prices are all made up.
import ./course { Course, SchoolId }
import ./grades { Grade }
import ./path { Path }
import ./plan { CalendarYear, Plan, Pledge, Scholar }
import ./prices { Price, Prices, Rates, School, Teaches }
import ./typing { typed_into }

pub const sample_name = "Sample fund"

const mwanga = 1
const upendo = 2
const tumaini = 3
const nuru = 4

fn school(id: SchoolId, name: Str, teaches: Teaches, fees: Price, boarding: Price) -> School {
  School { id, name, teaches, rates: Rates { fees, boarding } }
}

fn sample_prices() -> Prices {
  Prices {
    schools: [
      school(mwanga, "Mwanga Primary", :primary, 280_000, 0),
      school(upendo, "Upendo Day", :o_level, 520_000, 0),
      school(tumaini, "Tumaini Girls", :secondary, 950_000, 600_000),
      school(nuru, "Nuru High", :a_level, 1_150_000, 700_000),
    ],
    estimates: [
      Rates { fees: 300_000, boarding: 0 },
      Rates { fees: 950_000, boarding: 600_000 },
      Rates { fees: 1_150_000, boarding: 700_000 },
    ],
    exam_fees: [10_000, 15_000, 30_000, 50_000, 50_000],
    yearly_rise: 4,
  }
}

// `entries` are what the coordinator would have typed along her row, each with its year.
fn scholar(
  id: Int,
  name: Str,
  grade: Grade,
  school: SchoolId,
  entries: [(Size, Str)] = [],
) -> Scholar {
  var made = Scholar { id, name, path: Path { course: Course(grade, :form6, school) } }
  for (year, typed) in entries {
    made = typed_into(made, sample_prices(), :year(year), typed) catch _ {
      panic("the sample is valid")
    }
  }

  made
}

pub fn sample_plan(year: CalendarYear) -> Plan {
  Plan {
    name: sample_name,
    this_year: year,
    in_bank: 24_000_000,
    cushion: 3_000_000,
    prices: sample_prices(),
    scholars: [
      scholar(1, "Neema Mushi", :form6, nuru),
      scholar(2, "Rehema Kileo", :form5, tumaini),
      scholar(3, "Zawadi Mollel", :form4, upendo, entries: [(1, "Nuru")]),
      scholar(4, "Asha Juma", :form3, tumaini, entries: [(1, "pause")]),
      scholar(5, "Furaha Lema", :form3, tumaini),
      scholar(6, "Mwajuma Said", :form2, upendo, entries: [(1, "repeat"), (4, "Nuru")]),
      scholar(7, "Grace Massawe", :form2, tumaini),
      scholar(8, "Halima Omari", :form1, upendo, entries: [(2, "Tumaini")]),
      scholar(9, "Naserian Laizer", :form1, tumaini),
      scholar(10, "Subira Mbwambo", :std7, mwanga, entries: [(1, "Tumaini")]),
      scholar(11, "Imani Shirima", :std7, mwanga, entries: [(1, "Upendo")]),
    ],
    pledges: [
      Pledge {
        id: 1,
        donor: "Friends of the fund",
        amount: 6_000_000,
        first: year,
        last: year + 7,
      },
      Pledge {
        id: 2,
        donor: "Kahawa Growers' Co-op",
        amount: 8_000_000,
        first: year,
        last: year + 2,
      },
      Pledge {
        id: 3,
        donor: "Baraka Family Trust",
        amount: 20_000_000,
        first: year + 5,
        last: year + 6,
      },
      Pledge {
        id: 4,
        donor: "Embassy grant (applied for)",
        amount: 12_000_000,
        first: year + 1,
        last: year + 3,
        is_counted: false,
      },
    ],
  }
}

// It keeps the sample's estimates, since estimates of 0 would make every promise look affordable.
pub fn blank_plan(name: Str, year: CalendarYear) -> Plan {
  Plan { name, this_year: year, prices: Prices { ..sample_prices(), schools: [] } }
}
