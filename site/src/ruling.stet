// The objections that are waiting for a secretary, each beside its poem.
import widgets/dialog
import ../../src/objections { Waiting }
import ./forms { ReasonDialog }
import ./poem_sheet { PoemSheet }

pub view WaitingObjections(id: Text, waiting: List<Waiting>) {
  <div class="stack">
    <hgroup>
      <h2>"{waiting.size.with_noun("objection is", "objections are")} waiting"</h2>
      <p>"There's no count, and no announcement, until each has been ruled on."</p>
    </hgroup>
    for objection in waiting key (objection.poem_id, objection.judge_id) {
      <Ruling id={id} objection={objection}/>
    }
  </div>
}

view Ruling(id: Text, objection: Waiting) {
  live whose = "{objection.judge}'s objection to {objection.poem.pen_name}"
  var is_upholding = false

  fn dismiss() {
    detail = "The poem stays in, and {objection.judge} can't object to it again."
    if await dialog.confirm("Dismiss {@whose}?", detail: detail, accept: "Dismiss it") {
      await Server.objections.dismiss(id, objection.poem_id, objection.judge_id)
    }
  }

  poem = objection.poem

  <div class="spread">
    <PoemSheet title={poem.title} pen_name={poem.pen_name} verse={poem.verse}/>
    <aside class="card stack objection">
      <h3>{@whose}</h3>
      <p class="prose">{objection.reason}</p>
      <div class="row">
        <button aria-label="Dismiss {@whose}" on.click={await dismiss()}>"Dismiss"</button>
        <button aria-label="Uphold {@whose}" on.click={@is_upholding = true}>"Uphold"</button>
      </div>
    </aside>
  </div>
  if @is_upholding {
    <ReasonDialog
      title="Disqualify {poem.pen_name}?"
      detail="The poem will be out, unless a secretary puts it back before the announcement."
      label="Your reason, for the poet"
      hint="Only the poet sees this. They aren't told who objected, or what that judge wrote."
      accept="Disqualify it"
      is_destructive
      on.send={await Server.objections.uphold(id, objection.poem_id, objection.judge_id, value)}
      on.close={@is_upholding = false}
    />
  }
}
