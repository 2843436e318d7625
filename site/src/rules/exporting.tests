import ./examples { small_plan, sponsor }
import ./plan { Pledge }
import ./projection { project }

test "the spreadsheet has each cell and total, and can't run a name as a formula" {
  var plan = Plan { ..small_plan(), in_bank: -700 }
  plan.scholars[0].name = "=Asha"
  text = spreadsheet(plan, project(plan, 2))
  expect text.starts_with("\u{feff}")
  expect text.lines() == [
    "Scholar,2027,2027 TSh,2028,2028 TSh,Still to pay",
    `"'=Asha","Form 3, Hill Girls","1500","Form 4, Hill Girls","1540","3040"`,
    `Neema,"Form 4, Lake Day",340,"Form 5, estimated",2000,2340`,
    "Fees,,1300,,2200,",
    "Boarding,,500,,1300,",
    "Exams,,40,,40,",
    "Total cost,,1840,,3540,",
    "Pledged,,3000,,3000,",
    `"Left at year's end","","460","","-80",""`,
  ]
}

test "the spreadsheet has two more rows while any pledge isn't for the whole fund" {
  var plan = small_plan()
  plan.pledges.push(Pledge { ..sponsor("Lions", 2, 1000), id: 2 })
  expect spreadsheet(plan, project(plan, 2)).lines()[6..] == [
    "Total cost,,1840,,3540,",
    "Paid by sponsors,,340,,1660,",
    "Pledged,,3000,,3000,",
    "Left at year's end,,2500,,3620,",
    "Held for named girls,,660,,0,",
  ]
}
