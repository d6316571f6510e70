// The first screen, which lists the competitions.
import locale
import ../../src/competitions { Summary }
import ./chair { Chair }
import ./competition_header { PhaseBadge }
import ./layout { Shell }
import ./standings { none_worthy }
import ../../src/account

view HomeScreen() at "/" in Shell {
  live all = await Server.competitions.list()
  live me = await Server.account.me()

  <div class="banner">
    <div>
      <p class="eyebrow" lang="cy">"Cystadleuaeth y Gadair"</p>
      <h1>"The best poem wins the chair, if it's worthy"</h1>
      <p>
        "Enter under a pen name. Three judges read every poem without knowing whose it is, and each writes to you about yours. Only the winner is ever named."
      </p>
    </div>
    <Chair/>
  </div>
  <header>
    <h2>"Competitions"</h2>
    if @me?.is_secretary == true {
      <a class="button primary" href="/new-competition">"Open a competition"</a>
    }
  </header>
  if @all.is_empty() { <p class="empty">"No competition has been opened yet."</p> }
  <ul class="tiles">
    for summary in @all { <CompetitionTile summary={summary}/> }
  </ul>
}

view CompetitionTile(summary: Summary) {
  terms = summary.terms

  <li>
    <a class="card tile" href="/competitions/{summary.id}" aria-label={terms.title}>
      <span class="eyebrow">{terms.title}</span>
      <h3 class="theme">{terms.theme}</h3>
      <p class="muted">
        match summary.phase {
          :open => "Up to {terms.line_limit.with_noun("line", "lines")}, by {locale.date_time(terms.closes, :long)}"
          :closed => "The poems go to the judges next."
          :judging => "The judges are reading {(summary.entry_count else 0).with_noun("poem", "poems")}."
          :chaired(name) => "Won by {name}"
          :withheld => "{none_worthy}."
        }
      </p>
      <div class="row">
        <PhaseBadge summary={summary}/>
        match summary.part {
          :poet => <span class="badge primary">"You entered"</span>
          :asked => <span class="badge primary">"You're asked to judge"</span>
          :judge => <span class="badge primary">"You're a judge"</span>
          :onlooker | :secretary => {}
        }
      </div>
    </a>
  </li>
}
