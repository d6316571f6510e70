// Where a secretary runs a competition.
import calls
import locale
import router
import widgets/dialog
import ../../src/competitions { Summary }
import ../../src/objections
import ../../src/office
import ../../src/panel
import ../../src/people
import ../../src/results
import ./announcing { CountToAnnounce }
import ./competition_header { CompetitionHeader }
import ./layout { Shell }
import ./putting_back { DisqualifiedPoems }
import ./ruling { WaitingObjections }
import ./seat_row { SeatRow }

view OfficeScreen(id: Text) at "/competitions/{id}/office" in Shell {
  live summary = await Server.competitions.one(id)
  live places = await Server.panel.places(id)
  live count = await Server.results.preview(id)
  live waiting = await Server.objections.waiting(id)
  live disqualified = await Server.objections.disqualified(id)
  live everyone = await Server.people.list()
  live candidates = @everyone.filter(person => {
    person.role is :member
      and not person.is_disabled
      and @places.all(it => it.holder?.id != person.id)
  })

  <title>"Office"</title>
  <CompetitionHeader summary={@summary}/>
  if not @waiting.is_empty() { <WaitingObjections id={id} waiting={@waiting}/> }
  if @summary.phase is :judging and @count is some(standings) {
    <CountToAnnounce summary={@summary} standings={standings}/>
  }
  if not @disqualified.is_empty() { <DisqualifiedPoems id={id} poems={@disqualified}/> }
  <div class="spread">
    <div class="card stack">
      <h2>"The judges"</h2>
      <ul class="list">
        for place in @places {
          <SeatRow id={id} place={place} candidates={@candidates}/>
        }
      </ul>
      if @places.any(it => it.holder is none) {
        <p class="muted">
          "The senior judge's order settles a tie. If a judge has no account, "
          <a href="/people">"invite them"</a>
          " first."
        </p>
      }
    </div>
    <EntriesCard summary={@summary}/>
  </div>
}

view EntriesCard(summary: Summary) {
  live decision = calls.deciding_on(summary.terms)
  live count = summary.entry_count else 0
  live closes = locale.date_time(summary.terms.closes, :long)

  fn hand_over() {
    warning = if summary.phase is :open {
      "Poets were told that they had until {@closes}. "
    } else {
      ""
    }

    detail = "{warning}No poem can be entered or changed afterward, and this can't be undone."
    if await dialog.confirm(
      "Give the poems to the judges?",
      detail: detail,
      accept: "Hand them over",
    ) {
      await Server.office.hand_over(summary.id, @decision.seen)
    }
  }

  fn delete() {
    if await dialog.confirm(
      "Delete {summary.terms.title}?",
      accept: "Delete it",
      is_destructive: true,
    ) {
      await Server.office.delete(summary.id, @decision.seen)
      router.push("/")
    }
  }

  <div class="card stack">
    <h2>"The entries"</h2>
    <p class="figure">{@count.with_noun("poem", "poems")}</p>
    if summary.phase is :open | :closed {
      <p class="muted">
        if summary.phase is :open {
          "Entries close on {@closes}. "
        } else {
          "Entries closed on {@closes}. "
        }
        "The names are sealed, from you as well."
      </p>
      <div class="row">
        if @count > 0 {
          <button class.primary={summary.phase is :closed} on.click={await hand_over()}>
            "Hand over to the judges"
          </button>
        }
        <a class="button ghost" href="/competitions/{summary.id}/terms">"Change the terms"</a>
        if @count == 0 {
          <button class="ghost" on.click={await delete()}>"Delete"</button>
        }
      </div>
    } else {
      <p class="muted">
        "The judges were given them under their pen names. "
        if summary.phase is :judging {
          "The result can be announced when all three have signed and no objection is waiting."
        } else {
          "The result has been announced."
        }
      </p>
    }
  </div>
}
