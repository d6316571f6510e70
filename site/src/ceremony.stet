// The result, as everyone sees it.
import locale
import ../../src/competitions { Summary }
import ../../src/results { Outcome }
import ./chair { Chair }
import ./letters { Letters }
import ./poem_sheet { PoemSheet }
import ./standings { Standings, none_worthy }

pub view Ceremony(summary: Summary, outcome: Outcome) {
  <div class="banner">
    <div>
      if outcome.chaired is some(chaired) {
        <p class="eyebrow" lang="cy">"Bardd y Gadair"</p>
        <h2>{chaired.name}</h2>
        <p>
          "wins the chair for “{chaired.poem.title}”, under the pen name {chaired.poem.pen_name}."
        </p>
      } else {
        <p class="eyebrow" lang="cy">"Atal y Gadair"</p>
        <h2>"The chair is withheld"</h2>
        <p>"{none_worthy}, and every name stays sealed."</p>
      }
      <small>"Announced on {locale.moment_date(outcome.at, :long)}"</small>
    </div>
    <Chair is_withheld={outcome.chaired is none}/>
  </div>
  if summary.part is :poet { <LinkToComments id={summary.id}/> }
  <div class.spread={outcome.chaired is not none and not outcome.remarks.is_empty()}>
    if outcome.chaired?.poem is some(poem) {
      <PoemSheet title={poem.title} pen_name={poem.pen_name} verse={poem.verse}/>
    }
    if not outcome.remarks.is_empty() {
      <div class="stack"><h2>"The judges' remarks"</h2><Letters letters={outcome.remarks}/></div>
    }
  </div>
  <div class="stack">
    <h2>"The count"</h2>
    <Standings standings={outcome.standings} judges={summary.judges}/>
    if exits_in_words(outcome) is some(sentence) { <p class="exits">{sentence}</p> }
  </div>
}

// A poet whose poem is out has none.
view LinkToComments(id: Text) {
  live comments = Server.results.my_comments(id)

  if @comments is some(letters) and not letters.is_empty() {
    <p class="alert primary">
      <span>
        "The judges have written to you. "
        <a href="/competitions/{id}/entry">"Read your comments"</a>
      </span>
    </p>
  }
}

fn exits_in_words(outcome: Outcome) -> Text? {
  match (outcome.disqualified_count, outcome.withdrawn_count) {
    (0, 0) => none
    (count, 0) => "{count.with_noun("poem was", "poems were")} disqualified."
    (0, count) => "{count.with_noun("poem was", "poems were")} withdrawn."
    (disqualified, withdrawn) => "{disqualified.with_noun("poem was", "poems were")} disqualified and {withdrawn.with_noun("was", "were")} withdrawn."
  }
}
