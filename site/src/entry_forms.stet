// The forms for entering a poem and revising it, which show it as the judges will see it.
import drafts
import editing { Draft }
import locale
import widgets/toasts
import ../../share/poem { Poem, count_lines }
import ../../src/competitions { Summary }
import ../../src/entries
import ./forms { CancelButton }
import ./layout { Field, TextArea }
import ./poem_sheet { PoemSheet }

pub view NewEntryForm(summary: Summary) {
  var draft = Draft<Poem>.blank()

  <div class="spread even">
    <form
      edits={edit @draft}
      key={summary.id}
      on.submit={
        await Server.entries.enter(summary.id, form)
        form.reset()
        toasts.show("Your poem has been entered. Pob lwc!", kind: :success)
      }
    >
      <p>"Entries close on {locale.date_time(summary.terms.closes, :long)}."</p>
      <PoemFields poem={edit @draft} line_limit={summary.terms.line_limit}/>
      <drafts.Autosave name="entry"/>
      <p class="muted">
        "If you win, your name and your poem are published. If not, only your pen name and its ranks are."
      </p>
      <footer><button class="primary">"Enter this poem"</button></footer>
    </form>
    <Preview poem={@draft}/>
  </div>
}

pub view RevisionForm(summary: Summary, poem: Poem, on.close) {
  var draft = Draft.of(poem)

  <div class="spread even">
    <form
      edits={edit @draft}
      key={summary.id}
      on.submit={
        await Server.entries.revise(summary.id, form)
        await on.close()
      }
    >
      <PoemFields poem={edit @draft} line_limit={summary.terms.line_limit}/>
      <drafts.Autosave name="revision"/>
      <footer>
        <button class="primary">"Save the revision"</button>
        <CancelButton on.cancel={on.close()}/>
      </footer>
    </form>
    <Preview poem={@draft}/>
  </div>
}

view PoemFields(edit poem: Draft<Poem>, line_limit: Int) {
  live lines = count_lines(@poem.verse.text())

  <div class="pair">
    <Field
      label="Pen name"
      hint="Your ffugenw. Choose one that nobody would link to you."
      value={edit @poem.pen_name}
      autocomplete="off"
      required
    />
    <Field label="Title" value={edit @poem.title} autocomplete="off" required/>
  </div>
  <TextArea label="Poem" class="verse-field" value={edit @poem.verse} spellcheck="false" required/>
  <p class="row">
    <span class="muted">"Leave your name out of the poem."</span>
    <output class="badge end" class.danger={@lines > line_limit}>
      "{@lines} of {line_limit.with_noun("line", "lines")}"
    </output>
  </p>
}

view Preview(poem: Draft<Poem>) {
  <div class="stack wide-only">
    <p class="eyebrow">"All that the judges will see"</p>
    <PoemSheet
      title={poem.title.value() else "Title"}
      pen_name={poem.pen_name.value() else "Pen name"}
      verse={poem.verse.text()}
    />
  </div>
}
