// Asks a poet whether to withdraw their poem, and does so. share/withdrawing.stet sets out which of
// these applies when.
import calls { deciding_on }
import widgets/dialog
import widgets/toasts
import ../../share/poem { Poem }
import ../../share/withdrawing { closed_warning, needs_warning }
import ../../src/competitions { Summary }
import ../../src/entries

// `warning` says why they couldn't enter again, if that was so when the screen was drawn.
pub fn withdraw_before_hand_over(summary: Summary, warning: Text?, decision: deciding_on<Poem>) {
  // The screen isn't redrawn at the closing time, so this asks the clock too.
  told = if Clock.now() < summary.terms.closes { warning } else { some(Text(closed_warning)) }
  await offer_deletion(summary.id, told, decision) catch refusal {
    if refusal.code != needs_warning { fail refusal }
    await offer_deletion(summary.id, refusal.message, decision)
  }
}

fn offer_deletion(id: Text, warning: Text?, decision: deciding_on<Poem>) {
  outlook = warning else "You can enter again until entries close."
  if await confirm("It will be deleted. {outlook}") {
    await Server.entries.withdraw(id, decision.seen, warning is not none)
    toasts.show("Your poem has been withdrawn.")
  }
}

pub fn withdraw_after_hand_over(id: Text, pen_name: Text, decision: deciding_on<Poem>) {
  detail = "It will be out for good, and you'll get no comments. The judges will see that {pen_name} has withdrawn."
  if await confirm(detail) { await Server.entries.withdraw_late(id, decision.seen) }
}

fn confirm(detail: Str) -> Bool {
  await dialog.confirm(
    "Withdraw your poem?",
    detail: detail,
    accept: "Withdraw it",
    is_destructive: true,
  )
}
