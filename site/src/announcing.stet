// The count as the secretary sees it, before anyone else does.
import calls
import router
import widgets/dialog
import ../../src/competitions { Summary }
import ../../src/results { Standing }
import ./standings { Standings }

pub view CountToAnnounce(summary: Summary, standings: List<Standing>) {
  live decision = calls.deciding_on(standings)
  live winner = standings.first_where(row => row.verdict is :chaired)?.pen_name

  fn announce() {
    (question, naming) = match @winner {
      some(pen_name) => ("Award the chair to {pen_name}?", "Their name and poem are published")
      none => ("Withhold the chair?", "The count is published")
    }

    detail = "{naming}, and every poet who is still in gets their comments. This can't be undone."
    if await dialog.confirm(question, detail: detail, accept: "Announce") {
      await Server.results.announce(summary.id, @decision.seen)
      router.push("/competitions/{summary.id}")
    }
  }

  <div class="card stack">
    <div class="row">
      <hgroup>
        <p class="eyebrow">"All three have signed. Only secretaries can see this."</p>
        <h2 class="figure">
          if @winner is some(pen_name) {
            "The chair goes to {pen_name}"
          } else {
            "The chair is withheld"
          }
        </h2>
      </hgroup>
      <button class="primary end" on.click={await announce()}>"Announce the result"</button>
    </div>
    <Standings standings={standings} judges={summary.judges}/>
  </div>
}
