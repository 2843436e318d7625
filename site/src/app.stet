// A planner for a scholarship fund, which promises each girl support until she finishes school.
import widgets/dialog
import widgets/shortcuts
import widgets/tabs
import widgets/toasts
import widgets/tooltips
import ./fund
import ./presses
import ./views/costs { Costs }
import ./views/income { Income }
import ./views/intake_card { IntakeCard }
import ./views/masthead { Masthead }
import ./views/outlook { Outlook }
import ./views/promise_list { PromiseList }
import ./views/roster { Roster }
import ./views/unread_saves { UnreadSaves }

type Step = back | forward

const commands: List<shortcuts.Command<Step>> = [
  shortcuts.Command { id: Step.back, label: "Undo", keys: "mod+z" },
  shortcuts.Command { id: Step.forward, label: "Redo", keys: "mod+shift+z" },
  shortcuts.Command { id: Step.forward, label: "Redo", keys: "mod+y" },
]

view Page() {
  var listener = shortcuts.Listener()
  var is_naming = false

  <div
    class="app"
    on.mount={presses.hold_still()}
    on.keydown={
      step = @listener.press(event, commands) else return
      match step {
        :back => fund.step_back()
        :forward => fund.step_forward()
      }
    }
  >
    <Masthead/>
    <Workspace/>
    <aside class="outlook" aria-label="Outlook">
      <Outlook/>
      // The click may have ended an entry that leaves no places.
      <IntakeCard on.promise={@is_naming = fund.proposal.count > 0}/>
    </aside>
    if @is_naming { <PromiseList on.close={@is_naming = false}/> }
    <dialog.ConfirmDialog/>
    <toasts.ToastList/>
    <tooltips.Tooltips/>
  </div>
}

table Tab  | label: Str {
  scholars | "Scholars"
  income   | "Income"
  costs    | "Schools & costs"
}

view Workspace() {
  var tab = Tab.scholars

  <main class="workspace">
    <tabs.Tabs
      id="parts"
      aria-label="Parts of the plan"
      items={Tab.all}
      selected={@tab}
      on.select={@tab = value}
    >
      view label(item) { {item.label} }
    </tabs.Tabs>
    <tabs.Panel id="parts" class="tab-{@tab.name}">
      if fund.is_unreadable {
        <p class="alert danger" role="alert">
          "The plan that's saved in this browser can't be read, so this is the sample or an older plan. Open a backup from the Plan menu."
        </p>
      }
      <UnreadSaves/>
      match @tab {
        :scholars => <Roster/>
        :income => <Income/>
        :costs => <Costs/>
      }
    </tabs.Panel>
  </main>
}
