import ./enrolling { enroll }
import ./examples { imani, neema, rehema, sample_with, sponsor }
import ./new_year { a_year_on }
import ./plan { Purpose }
import ./projection { project }

// It's 2028, and Neema has left with 600,000 of her sponsor's money unused.
fn after_neema() -> Plan {
  a_year_on(sample_with([sponsor("Amani", neema, 2_500_000, last: 2029)]))
}

test "a new pledge takes the next id after the highest, and is for this year" {
  var plan = sample_with([])
  expect remove_pledge(edit plan, 2)?.donor == "Kahawa Growers' Co-op"
  expect remove_pledge(edit plan, 2) is none
  add_pledge(edit plan)
  expect plan.pledges.map(pledge => pledge.id) == [1, 3, 4, 5]
  expect plan.pledges[3] == Pledge { id: 5, donor: "Donor 5", amount: 0, first: 2027, last: 2027 }
}

test "only a sponsor may have no last year, or hold money" {
  pledges = sample_with([sponsor("Amani", imani, 100, last: 2030)]).pledges
  expect without_last_year(pledges[4]).last is none and with_held(pledges[4], 7).held == 7
  expect without_last_year(pledges[0]) fails Refusal { .. }
  expect with_held(pledges[0], 7) fails Refusal { .. }
}

test "a pledge ends when its girl finishes, and its money stays held" {
  plan = after_neema()
  years = project(plan, 7).years
  expect plan.in_bank == 27_990_000 and plan.pledges[4].purpose == Purpose.ended("Neema Mushi")
  expect years.all(year => year.held == 600_000 and year.sponsored == 0)
  expect years[3].left == 18_845_130
}

test "an ended pledge takes its money to another girl" {
  var plan = after_neema()
  redirect(edit plan, 4, rehema)
  years = project(plan, 7).years
  expect years[0].sponsored == 1_664_000 and years[6].held == 1_436_000
  expect plan.in_bank == 27_990_000 and years[3].left == 20_509_130
}

test "an ended pledge takes its money into the bank" {
  var plan = after_neema()
  redirect(edit plan, 4, none)
  years = project(plan, 7).years
  expect plan.in_bank == 28_590_000 and years[3].left == 24_445_130
  expect years[..3].map(year => year.pledged) == [16_500_000, 16_500_000, 6_000_000]
}

test "a removed girl's pledge doesn't pass to one who gets her name and her id" {
  var plan = a_year_on(sample_with([sponsor("Amani", imani, 2_000_000)]))
  remove_scholar(edit plan, copy plan.scholars[9])
  enroll(edit plan, "Imani Shirima", :form1, none)
  expect plan.scholars[9].id == imani
  expect project(plan, 7).years.all(year => year.held == 1_705_000 and year.sponsored == 0)
}

test "a pledge isn't redirected to nobody, to the fund for ever, or into a bank that's full" {
  var plan = sample_with([sponsor("Amani", imani, 100, held: 5)])
  expect redirect(edit plan, 4, 12) fails Refusal { .. }
  expect redirect(edit plan, 4, none) fails Refusal { .. }
  plan.pledges[4].last = 2030
  plan.in_bank = max_amount - 4
  expect redirect(edit plan, 4, none) fails Refusal { .. }
  plan.in_bank -= 1
  redirect(edit plan, 4, none)
  expect plan.in_bank == max_amount and plan.pledges[4].held == 0
}
