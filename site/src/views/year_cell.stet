// One year of one scholar, drawn as a piece of a ribbon that runs to her graduation.
import icons { Icon }
import ../fund
import ../rules/course { Class }
import ../rules/prices { Prices }
import ../rules/projection { Row }
import ../rules/reading { no_school }

// Her school's name, if this year's isn't the one that she was last at.
fn new_school(row: Row, year: Size, class: Class, prices: Prices) -> Text? {
  before = try row.cells[..year].filter_map(cell => cell.slot.class()).last()
  school = prices.school_for(class)
  if school?.id == prices.school_for(before)?.id { none } else { school?.name else no_school }
}

pub view YearCell(row: Row, year: Size) {
  cell = row.cells.get(year) else return

  match cell.slot {
    :studying(class) => <Studying row={row} year={year} class={class} cost={cell.cost.total}/>
    :paused => <div class="ribbon paused"><b>"Pause"</b></div>
    :waiting => <div class="waiting"><span class="sr-only">"Not started"</span></div>
    :finished => {}
  }
}

view Studying(row: Row, year: Size, class: Class, cost: Int) {
  live course = row.scholar.path.course
  live at = row.scholar.path.years_in_school(year)
  live is_last = @at + 1 == @course.classes.size

  <div
    class="ribbon"
    data-stage={class.grade.stage}
    class.first={year == row.scholar.path.starts}
    class.last={@is_last}
    class.repeat={@course.is_repeat(@at)}
    class.estimated={fund.plan.prices.school_for(class) is none}
  >
    if new_school(row, year, class, fund.plan.prices) is some(name) { <small>{name}</small> }
    <b>
      {class.grade.label}
      if @course.is_repeat(@at) {
        <Icon name={icons.repeat_2} role="img" aria-label="repeated"/>
      }
      if class.grade.exam is some(exam) {
        <i class="exam" role="img" aria-label="{exam.label} exam"></i>
      }
      if @is_last and @course.graduates() {
        <Icon name={icons.graduation_cap} role="img" aria-label="graduates"/>
      } else if @is_last {
        <Icon name={icons.arrow_right_to_line} role="img" aria-label="support ends"/>
      }
    </b>
    <span class="cost">{cost.with_commas()}</span>
  </div>
}
