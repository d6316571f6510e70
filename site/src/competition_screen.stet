// A competition's public screen.
import locale
import ../../share/seats { Seat }
import ../../share/visible { is_visible }
import ../../src/competitions { Summary }
import ../../src/results
import ./ceremony { Ceremony }
import ./competition_header { CompetitionHeader }
import ./layout { Shell }

view CompetitionScreen(id: Text) at "/competitions/{id}" in Shell {
  live summary = await Server.competitions.one(id)
  live outcome = await Server.results.outcome(id)

  <title>{@summary.terms.title}</title>
  <CompetitionHeader summary={@summary}/>
  if @outcome is some(announced) { <Ceremony summary={@summary} outcome={announced}/> }
  <div class="spread">
    <div class="stack">
      <TermsList summary={@summary}/>
      <JudgeList summary={@summary}/>
    </div>
    <HowItIsWon/>
  </div>
}

view TermsList(summary: Summary) {
  terms = summary.terms

  <div class="card stack">
    <h2>"The terms"</h2>
    <dl class="facts">
      <div><dt>"Length"</dt><dd>"Up to {terms.line_limit.with_noun("line", "lines")}"</dd></div>
      <div><dt>"Closing time"</dt><dd>{locale.date_time(terms.closes, :long)}</dd></div>
      if summary.entry_count is some(count) {
        <div><dt>"Entries"</dt><dd>{count.with_noun("poem", "poems")}</dd></div>
      }
    </dl>
    if is_visible(terms.notes) { <p class="prose">{terms.notes}</p> }
    if summary.phase is :open and summary.part is :onlooker | :asked {
      <p><a class="button primary" href="/competitions/{summary.id}/entry">"Enter a poem"</a></p>
    }
  </div>
}

view JudgeList(summary: Summary) {
  <div class="card stack">
    <h2>"The judges"</h2>
    <dl class="facts judges">
      for seat in Seat.all key seat {
        <div>
          <dt>{seat.label}</dt>
          <dd>
            {summary.judges.first_where(judge => judge.seat == seat)?.name else "To be named"}
          </dd>
        </div>
      }
    </dl>
  </div>
}

view HowItIsWon() {
  <aside class="card stack">
    <h2>"How the chair is won"</h2>
    <ol class="steps">
      <li>"Three judges read the poems under their pen names, and comment on each."</li>
      <li>"Each ranks them alone, and draws a line under the last that's worthy of the chair."</li>
      <li>
        "Of the poems that at least two judges find worthy, the lowest total of ranks wins. A tie follows the senior judge's order."
      </li>
      <li>"If no poem that's still in is worthy, the chair is withheld."</li>
      <li>"Only the winner is named. Every poet who is still in receives their own comments."</li>
    </ol>
  </aside>
}
