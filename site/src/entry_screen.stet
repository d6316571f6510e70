// Where a poet enters a poem, and comes back to it.
import calls
import locale
import ../../share/poem { Poem }
import ../../src/competitions { Summary }
import ../../src/entries { Exit }
import ../../src/results { Letter, Standing }
import ./competition_header { CompetitionHeader }
import ./entry_forms { NewEntryForm, RevisionForm }
import ./layout { Shell }
import ./letters { Letters }
import ./poem_sheet { PoemSheet }
import ./withdrawal { withdraw_after_hand_over, withdraw_before_hand_over }

view EntryScreen(id: Text) at "/competitions/{id}/entry" in Shell {
  live summary = await Server.competitions.one(id)
  live entry = await Server.entries.mine(id)
  live comments = await Server.results.my_comments(id)

  <title>"Your poem"</title>
  <CompetitionHeader summary={@summary}/>
  if @entry.poem is some(poem) and not @comments.is_empty() {
    <JudgedPoem id={id} poem={poem} comments={@comments}/>
  } else if @entry.poem is some(poem) and @entry.exit is some(exit) {
    <PoemThatIsOut
      poem={poem}
      exit={exit}
      reason={@entry.exit_reason}
      is_judging={@summary.phase is :judging}
    />
  } else if @entry.poem is some(poem) {
    <EnteredPoem
      summary={@summary}
      poem={poem}
      may_change={@entry.refusal is none}
      warning={@entry.withdrawal_warning}
    />
  } else if @entry.refusal is some(reason) {
    <p class="empty">{reason}</p>
  } else {
    <NewEntryForm summary={@summary}/>
  }
}

view EnteredPoem(summary: Summary, poem: Poem, may_change: Bool, warning: Text?) {
  live decision = calls.deciding_on(poem)
  var is_revising = false

  if @is_revising {
    <RevisionForm summary={summary} poem={poem} on.close={@is_revising = false}/>
  } else {
    <div class="spread">
      <PoemSheet title={poem.title} pen_name={poem.pen_name} verse={poem.verse}/>
      <aside class="card stack">
        <h2>"Your poem is in"</h2>
        <p>"Your name is sealed. The judges will know you only as " <i>{poem.pen_name}</i> "."</p>
        if may_change {
          <p class="muted">
            "You can change it until entries close, on {locale.date_time(summary.terms.closes, :long)}."
          </p>
        } else {
          <p class="muted">
            "Entries have closed. The judges' comments will be here when the result is announced."
          </p>
        }
        if summary.phase is :open | :closed {
          <div class="row">
            if may_change { <button on.click={@is_revising = true}>"Revise"</button> }
            <button
              class.ghost={may_change}
              on.click={await withdraw_before_hand_over(summary, warning, @decision)}
            >
              "Withdraw"
            </button>
          </div>
        } else if summary.phase is :judging {
          <p>
            <button on.click={await withdraw_after_hand_over(summary.id, poem.pen_name, @decision)}>
              "Withdraw"
            </button>
          </p>
        }
      </aside>
    </div>
  }
}

view PoemThatIsOut(poem: Poem, exit: Exit, reason: Text?, is_judging: Bool) {
  <div class="spread">
    <PoemSheet title={poem.title} pen_name={poem.pen_name} verse={poem.verse}/>
    <aside class="card stack">
      <h2>"Your poem was {exit.name}"</h2>
      if reason is some(text) {
        <div><p class="eyebrow">"The secretary's reason"</p><p class="prose">{text}</p></div>
      }
      <p class="muted">
        "It's out of the competition, so you'll get no comments. Your name stays sealed."
      </p>
      if is_judging and exit is :disqualified {
        <p class="muted">
          "That changes only if a secretary puts it back before the announcement."
        </p>
      }
    </aside>
  </div>
}

view JudgedPoem(id: Text, poem: Poem, comments: List<Letter>) {
  live outcome = Server.results.outcome(id)

  <div class="spread even">
    <div class="stack">
      <hgroup>
        <h2>"The judges' comments"</h2>
        <p>"No other poet sees these."</p>
      </hgroup>
      if @outcome is some(some(announced))
          and announced.standings.first_where(row => row.pen_name == poem.pen_name) is some(own) {
        <p class="alert" class.success={own.verdict is :chaired}>
          {how_it_did(own, announced.standings.size)}
        </p>
      }
      <Letters letters={comments}/>
    </div>
    <PoemSheet title={poem.title} pen_name={poem.pen_name} verse={poem.verse}/>
  </div>
}

fn how_it_did(own: Standing, entries: Int) -> Text {
  marks = [own.senior, own.second, own.third]
  opening = if own.verdict is :chaired {
    "Llongyfarchiadau! Your poem has won the chair."
  } else {
    "Your poem didn't win, and your name stays sealed."
  }

  places = "{ordinal(marks[0].rank)}, {ordinal(marks[1].rank)} and {ordinal(marks[2].rank)}"
  "{opening} The judges placed it {places} of {entries}{worthiness(marks.count(it => it.is_worthy))}."
}

table worthiness(marks: Int) -> Str {
  1    => ", and one found it worthy"
  2    => ", and two found it worthy"
  3    => ", and all three found it worthy"
  else => ""
}

fn ordinal(rank: Int) -> Text {
  if rank % 100 is 11..=13 { return "{rank}th" }
  match rank % 10 {
    1 => "{rank}st"
    2 => "{rank}nd"
    3 => "{rank}rd"
    else => "{rank}th"
  }
}

expect [4, 11, 13, 21, 112].map(ordinal) == ["4th", "11th", "13th", "21st", "112th"]
