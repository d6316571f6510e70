// How far a judge has got, their general remarks, and their signature.
import calls
import drafts
import editing { Draft }
import widgets/dialog
import ../../share/fields { Notes }
import ../../src/competitions { Summary }
import ../../src/desk { Work }
import ./forms { CancelButton }
import ./layout { TextArea }
import ./reading_pane { draft_name }

const remarks_draft = "remarks"

pub view SigningBar(summary: Summary, work: Work) {
  live decision = calls.deciding_on(work.ranking)
  live commented = work.poems.count(poem => poem.has_comment)
  live is_complete = work.ranking.order.size == work.poems.size and @commented == work.poems.size
  var is_writing_remarks = false

  fn sign() {
    check_all_is_saved(work)
    if await dialog.confirm("Sign your adjudication?", detail: verdict(work), accept: "Sign") {
      await Server.desk.sign(summary.id, @decision.seen)
    }
  }

  <div class="card row signing">
    if work.is_signed {
      <p><strong>"You've signed. "</strong> {verdict(work)}</p>
      if summary.phase is :judging {
        <button class="end" on.click={await Server.desk.take_back_signature(summary.id)}>
          "Take back my signature"
        </button>
      }
    } else {
      <Progress label="Ranked" done={work.ranking.order.size} total={work.poems.size}/>
      <Progress label="Commented" done={@commented} total={work.poems.size}/>
      <button class="ghost end" on.click={@is_writing_remarks = true}>"General remarks"</button>
      <button class="primary" disabled={not @is_complete} on.click={await sign()}>
        "Sign my adjudication"
      </button>
    }
  </div>
  if @is_writing_remarks {
    <RemarksDialog id={summary.id} remarks={work.remarks} on.close={@is_writing_remarks = false}/>
  }
}

// A signature covers what the server has, so the page mustn't be holding anything newer.
fn check_all_is_saved(work: Work) {
  if not Server.desk.place.pending.is_empty() or not Server.desk.draw_line.pending.is_empty() {
    fail calls.invalid("Your last move is still being saved. Check your list, and then sign.")
  }

  if work.poems.first_where(poem => drafts.exists(draft_name(poem.id))) is some(unsaved) {
    fail calls.invalid("Your comment to {unsaved.pen_name} has changes that aren't saved.")
  }

  if drafts.exists(remarks_draft) {
    fail calls.invalid("Your general remarks have changes that aren't saved.")
  }
}

fn verdict(work: Work) -> Text {
  which = if work.out.is_empty() { "no poem" } else { "no poem that's still in" }
  best = work.ranking.worthy().first() else return "You find {which} worthy of the chair."
  pen_name = work.poems.first_where(poem => poem.id == best)?.pen_name else ""
  "You put {pen_name} first, and find {work.ranking.worthy_count} of {work.poems.size} worthy of the chair."
}

view Progress(label: Str, done: Int, total: Int) {
  <div class="progress">
    <span>"{label} {done} of {total}"</span>
    <progress aria-label={label} value={done} max={total}></progress>
  </div>
}

view RemarksDialog(id: Text, remarks: Notes, on.close) {
  var draft = Draft.of(remarks)

  <dialog.AlertDialog aria-label="General remarks" on.close={on.close()}>
    <form
      edits={edit @draft}
      key={id}
      on.submit={
        await Server.desk.set_remarks(id, form)
        await on.close()
      }
    >
      <TextArea
        label="Your remarks on the competition"
        hint="Optional. These are published with the result, under your name."
        class="long-field"
        value={edit @draft}
      />
      <drafts.Autosave name={remarks_draft}/>
      <footer>
        <button class="primary">"Save remarks"</button>
        <CancelButton on.cancel={on.close()}/>
      </footer>
    </form>
  </dialog.AlertDialog>
}
