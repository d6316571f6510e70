// The top of each of a competition's screens.
import ../../src/competitions { Summary }

pub view CompetitionHeader(summary: Summary) {
  <header>
    <hgroup>
      <p class="eyebrow">{summary.terms.title}</p>
      <h1 class="theme">{summary.terms.theme}</h1>
    </hgroup>
    <PhaseBadge summary={summary}/>
  </header>
}

pub view PhaseBadge(summary: Summary) {
  match summary.phase {
    :open => <span class="badge success">"Open for entries"</span>
    :closed => <span class="badge">"Entries closed"</span>
  }
}
