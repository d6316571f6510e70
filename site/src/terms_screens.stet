// The secretary's forms for opening a competition and changing its terms.
import editing { Draft }
import router
import ../../src/competitions { Terms }
import ../../src/office
import ./layout { Field, Shell, TextArea }
import ../../src/account

view NewCompetitionScreen() at "/new-competition" in Shell {
  live me = await Server.account.me()
  var draft = Draft<Terms>.blank()

  <title>"Open a competition"</title>
  <hgroup>
    <h1>"Open a competition"</h1>
    <p>"Poets can enter as soon as it's open. You'll choose the three judges next."</p>
  </hgroup>
  if @me?.is_secretary == true {
    <form
      class="card medium"
      edits={edit @draft}
      key={1}
      on.submit={
        id = await Server.office.open(form)
        form.reset()
        router.push("/competitions/{id}/office")
      }
    >
      <TermsFields terms={edit @draft}/>
      <footer><button class="primary">"Open for entries"</button></footer>
    </form>
  } else {
    <p class="empty">"Only a secretary can open a competition."</p>
  }
}

view TermsScreen(id: Text) at "/competitions/{id}/terms" in Shell {
  live summary = await Server.competitions.one(id)

  <title>"Change the terms"</title>
  <hgroup>
    <h1>"Change the terms"</h1>
    <p>"Once a poem has been entered, the theme and the line limit are fixed."</p>
  </hgroup>
  if @summary.part is :secretary {
    <TermsEditor id={id} terms={@summary.terms}/>
  } else {
    <p class="empty">"Only this competition's secretary can change its terms."</p>
  }
}

view TermsEditor(id: Text, terms: Terms) {
  var draft = Draft.of(terms)

  <form
    class="card medium"
    edits={edit @draft}
    key={id}
    on.submit={
      await Server.office.set_terms(id, form)
      router.push("/competitions/{id}/office")
    }
  >
    <TermsFields terms={edit @draft}/>
    <footer>
      <button class="primary">"Save the terms"</button>
      <button type="button" on.click={router.push("/competitions/{id}/office")}>"Cancel"</button>
    </footer>
  </form>
}

view TermsFields(edit terms: Draft<Terms>) {
  <Field
    label="Title"
    hint="Such as “Eisteddfod Llanfair 2027”."
    value={edit @terms.title}
    required
  />
  <Field
    label="Theme"
    hint="The testun that the poets write on."
    value={edit @terms.theme}
    required
  />
  <div class="pair">
    <Field label="Line limit" type="number" min="1" value={edit @terms.line_limit} required/>
    <Field
      label="Entries close"
      hint="In your own time zone."
      type="datetime-local"
      value={edit @terms.closes}
      required
    />
  </div>
  <TextArea
    label="Notes for poets"
    hint="Optional: the metre, the language, the prize and the day of the ceremony."
    value={edit @terms.notes}
  />
}
