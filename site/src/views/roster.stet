// The Scholars tab: the grid, with what goes above and below it.
import icons { Icon }
import extra/data_table
import ../fund
import ../listing
import ../rules/grades { Stage }
import ./adding { AddScholar, PasteList }
import ./inspector { Inspector }
import ./sheet { Sheet }

type Adding = one | list(pasted: Text)

pub view Roster() {
  var adding: Adding? = none

  <div class="toolbar">
    <data_table.Search table={listing.searched} label="Find a scholar or school"/>
    <button class="ghost end" on.click={@adding = :list("")}>
      <Icon name={icons.clipboard_list}/>"Paste a list"
    </button>
    <button on.click={@adding = :one}><Icon name={icons.plus}/>"Add scholar"</button>
  </div>
  if fund.plan.scholars.is_empty() {
    <div class="empty">
      <Icon name={icons.graduation_cap}/>
      <h2>"No scholars yet"</h2>
      <p>
        "List your schools under Schools & costs. Then add each girl with this year's grade and school, and her row fills in through graduation."
      </p>
    </div>
  } else {
    <Inspector/>
    <Sheet on.paste_list={@adding = :list(value)}/>
    <Legend/>
  }
  match @adding {
    some(:one) => <AddScholar on.close={@adding = none}/>
    some(:list(pasted)) => <PasteList pasted={pasted} on.close={@adding = none}/>
    none => {}
  }
}

view Legend() {
  <ul class="legend" aria-label="Key to the grid">
    for stage in Stage.all {
      <li><i class="swatch" data-stage={stage}></i>{stage.label}</li>
    }
    <li><i class="exam"></i>"National exam"</li>
    <li><Icon name={icons.repeat_2}/>"Repeated year"</li>
    <li><Icon name={icons.graduation_cap}/>"Graduates"</li>
    if fund.plan.scholars.any(scholar => not scholar.path.course.graduates()) {
      <li><Icon name={icons.arrow_right_to_line}/>"Support ends"</li>
    }
    if not fund.sponsored_ids.is_empty() { <li><Icon name={icons.hand_heart}/>"Sponsored"</li> }
    <li>"≈ Estimated until she has a school"</li>
  </ul>
}
