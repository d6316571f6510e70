// The poem that a judge has open, and their comment on it.
import drafts
import editing { Draft }
import icons { Icon }
import ../../share/fields { Notes }
import ../../src/desk { Listed, Work }
import ./layout { TextArea }
import ./objecting { Objecting }
import ./poem_sheet { PoemSheet }
import ./ranking_board { out_ids }

pub view ReadingPane(id: Text, listed: Listed, is_judging: Bool, work: Work, on.next) {
  live loaded = Server.desk.reading(id, listed.id)

  reading = @loaded else return
  (poem, poem_id, exit) = (reading.poem, listed.id, listed.exit)

  <div class="stack">
    <PoemSheet title={poem.title} pen_name={poem.pen_name} verse={poem.verse}/>
    <div class="row">
      if exit is some(how) {
        <span class="muted">"This poem was {how.name}, so it's out of your list."</span>
      } else if not work.ranking.order.has(poem_id) {
        <span class="muted">"Add it to your list as"</span>
        <button on.click={await Server.desk.place(id, poem_id, :worthy, none, out_ids(work))}>
          "Worthy"
        </button>
        <button on.click={await Server.desk.place(id, poem_id, :unworthy, none, out_ids(work))}>
          "Not worthy"
        </button>
      } else {
        side = if work.ranking.finds_worthy(poem_id) { "above" } else { "below" }
        <span class="muted">
          "Number {work.ranking.rank_of(poem_id)} in your list, {side} the line."
        </span>
      }
      if work.poems.size > 1 {
        <button class="ghost end" on.click={on.next()}>
          "Next poem" <Icon name={icons.arrow_right}/>
        </button>
      }
    </div>
    if not work.is_signed and exit is none {
      <CommentForm id={id} poem_id={poem_id} pen_name={poem.pen_name} comment={reading.comment}/>
    } else if not reading.comment.is_empty() {
      <div class="card stack">
        <h3>"Your comment to {poem.pen_name}"</h3>
        <p class="prose">{reading.comment}</p>
        if is_judging and exit == :disqualified {
          <p class="muted">"Its poet will be sent this if the poem is put back."</p>
        } else if exit is not none {
          <p class="muted">"Its poet won't be sent this."</p>
        }
      </div>
    }
    <Objecting id={id} poem={listed} is_judging={is_judging}/>
  </div>
}

pub fn draft_name(poem_id: Str) -> Text { "comment {poem_id}" }

view CommentForm(id: Text, poem_id: Text, pen_name: Str, comment: Notes) {
  var draft = Draft.of(comment)

  <form
    edits={edit @draft}
    key={poem_id}
    on.submit={await Server.desk.set_comment(id, poem_id, form)}
  >
    <TextArea
      label="Your comment to {pen_name}"
      hint="Only this poet will read it, once the result is announced."
      class="long-field"
      value={edit @draft}
    />
    <drafts.Autosave name={draft_name(poem_id)}/>
    <div class="row">
      <button>"Save comment"</button>
      if @draft.text() != comment {
        <span class="status warning">"Not saved yet"</span>
      } else if not comment.is_empty() {
        <span class="status success">"Saved"</span>
      }
    </div>
  </form>
}
