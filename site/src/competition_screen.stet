// A competition's public screen.
import locale
import ../../src/competitions { Summary }
import ./competition_header { CompetitionHeader }
import ./layout { Shell }

view CompetitionScreen(id: Text) at "/competitions/{id}" in Shell {
  live summary = await Server.competitions.one(id)

  <title>{@summary.terms.title}</title>
  <CompetitionHeader summary={@summary}/>
  <div class="spread">
    <TermsList summary={@summary}/>
    if @summary.phase is :open and @summary.part is :onlooker {
      <a class="button primary" href="/competitions/{id}/entry">"Enter a poem"</a>
    }
  </div>
}

view TermsList(summary: Summary) {
  terms = summary.terms

  <div class="card stack">
    <h2>"The terms"</h2>
    <dl class="facts">
      <div><dt>"Length"</dt><dd>"Up to {terms.line_limit.with_noun("line", "lines")}"</dd></div>
      <div><dt>"Closing time"</dt><dd>{locale.date_time(terms.closes, :long)}</dd></div>
    </dl>
    if not terms.notes.is_blank() { <p class="prose">{terms.notes}</p> }
  </div>
}
