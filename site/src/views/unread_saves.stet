// Offers each saved plan that can't be read, for someone to mend.
import browser
import widgets/dialog
import ../unread

pub view UnreadSaves() {
  if unread.texts.is_empty() { return }

  <ul class="unread" aria-label="Saves that can't be read">
    for at, text in unread.texts key text {
      number = if unread.texts.size > 1 { " ({at + 1} of {unread.texts.size})" } else { "" }
      <li class="alert warning">
        <span>"An unreadable save{number} is being kept, exactly as it was."</span>
        <button class="small" on.click={Files.download(File([text], "unreadable-plan.txt"))}>
          "Download it"
        </button>
        <button class="small ghost" on.click={discard(text)}>"Discard it…"</button>
      </li>
    }
  </ul>
}

action discard(text: Text) {
  skip if running

  is_sure = await dialog.confirm(
    "Discard the unreadable save?",
    detail: "Undo can't bring it back. The plan that's open now stays.",
    accept: "Discard",
    is_destructive: true,
  )
  if is_sure { unread.discard(text) }
}
