// The disqualified poems, which a secretary sees only by their pen names, and can put back.
import calls
import widgets/dialog
import widgets/toasts
import ../../src/objections { Disqualified }

pub view DisqualifiedPoems(id: Text, poems: List<Disqualified>) {
  <div class="card stack disqualified">
    <hgroup>
      <h2>"{poems.size.with_noun("poem is", "poems are")} disqualified"</h2>
      <p>"If a ruling was a mistake, you can put the poem back until the result is announced."</p>
    </hgroup>
    <ul class="list">
      for poem in poems {
        <DisqualifiedRow id={id} poem={poem}/>
      }
    </ul>
  </div>
}

view DisqualifiedRow(id: Text, poem: Disqualified) {
  live decision = calls.deciding_on(poem)

  fn put_back() {
    detail = "It can then win the chair. It returns to where each judge had it, but one who has moved a poem or their line since it went out has to place it again. Its poet and the judges are mailed."
    if await dialog.confirm("Put {poem.pen_name} back?", detail: detail, accept: "Put it back") {
      await Server.objections.put_back(id, @decision.seen)
      toasts.show("{poem.pen_name} is back in the competition.")
    }
  }

  <li>
    <div><strong>{poem.pen_name}</strong></div>
    <button class="small" aria-label="Put back {poem.pen_name}" on.click={await put_back()}>
      "Put back"
    </button>
  </li>
}
