// A judge's screen, from being asked until they've signed.
import locale
import ../../src/competitions { Summary }
import ../../src/desk { Work }
import ../../src/panel
import ./competition_header { CompetitionHeader }
import ./layout { Shell }
import ./ranking_board { RankingBoard }
import ./reading_pane { ReadingPane }
import ./signing { SigningBar }

// `poem` is the id of the one that's open.
view DeskScreen(id: Text, edit poem: Text = "") at "/competitions/{id}/desk" in Shell {
  live summary = await Server.competitions.one(id)
  live overview = await Server.desk.overview(id)

  <title>"Your desk"</title>
  <CompetitionHeader summary={@summary}/>
  match @overview {
    :asked => <Invitation summary={@summary}/>
    :barred(reason) => <p class="empty">{reason}</p>
    :waiting => <p class="empty">
      "You have your seat. The poems will be here after entries close, on {locale.date_time(@summary.terms.closes, :long)}."
    </p>
    :working(work) => <Workspace summary={@summary} work={work} chosen={edit @poem}/>
  }
}

view Invitation(summary: Summary) {
  <div class="card stack medium">
    <h2>"Will you judge this competition?"</h2>
    <p>
      "You'll read each poem under its pen name, write a comment to its poet, rank them all, and mark how far down your list they're worthy of the chair."
    </p>
    <p class="muted">
      "Once you take your seat you can't enter, and your name is shown as a judge. Your ranks and marks are published with the result. To say no, tell the secretary."
    </p>
    <p>
      <button class="primary" on.click={await Server.panel.take_seat(summary.id)}>
        "Take my seat"
      </button>
    </p>
  </div>
}

view Workspace(summary: Summary, work: Work, edit chosen: Text) {
  live readable = work.poems + work.out
  live position = @readable.find_where(poem => poem.id == @chosen) else 0

  fn open(poem_id: Text) {
    @chosen = poem_id
    Window.focus("reading")
  }

  current = @readable.get(@position) else return

  <SigningBar summary={summary} work={work}/>
  <div class="desk">
    <RankingBoard id={summary.id} work={work} open_id={current.id} on.open={open(value)}/>
    <div id="reading" tabindex="-1">
      <ReadingPane
        key={current.id}
        id={summary.id}
        listed={current}
        is_judging={summary.phase is :judging}
        work={work}
        on.next={open((work.poems.get(@position + 1) else @readable[0]).id)}
      />
    </div>
  </div>
}
