// The top of each of a competition's screens, with a link to each that this person has a use for.
import router
import ../../src/competitions { Summary }

pub view CompetitionHeader(summary: Summary) {
  live screen = router.segments().get(2) else ""

  <header>
    <hgroup>
      <p class="eyebrow">{summary.terms.title}</p>
      <h1 class="theme">{summary.terms.theme}</h1>
    </hgroup>
    <PhaseBadge summary={summary}/>
  </header>
  if own_screen(summary) is some((segment, label)) {
    <nav class="screens" aria-label="This competition">
      <a href="/competitions/{summary.id}" aria-current={if @screen == "" { "page" }}>
        "Overview"
      </a>
      <a
        href="/competitions/{summary.id}/{segment}"
        aria-current={if @screen == segment { "page" }}
      >
        {label}
      </a>
    </nav>
  }
}

// The last segment of the address of this person's own screen, and its name.
fn own_screen(summary: Summary) -> (Text, Text)? {
  match summary.part {
    :onlooker if summary.phase is not :open => none
    :onlooker | :poet => ("entry", "Your poem")
    :asked | :judge => ("desk", "Your desk")
    :secretary => ("office", "Office")
  }
}

pub view PhaseBadge(summary: Summary) {
  match summary.phase {
    :open => <span class="badge success">"Open for entries"</span>
    :closed => <span class="badge">"Entries closed"</span>
    :judging => <span class="badge warning">"With the judges"</span>
    :chaired(_) => <span class="badge gold">"Chair awarded"</span>
    :withheld => <span class="badge">"Chair withheld"</span>
  }
}
