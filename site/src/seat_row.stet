// One of the three seats, as the secretary sees it.
import calls
import text_search
import widgets/combobox
import widgets/dialog
import ../../share/seats { Seat }
import ../../src/panel { Holder, Place }
import ../../src/people { Person }

pub view SeatRow(id: Text, place: Place, candidates: List<Person>) {
  live decision = calls.deciding_on(place)

  fn release(holder: Holder) {
    detail = "Any ranking and comments that they've begun will be deleted, and any objection of theirs that's waiting will lapse."
    if await dialog.confirm(
      "Release {holder.name}?",
      detail: detail,
      accept: "Release",
      is_destructive: true,
    ) {
      await Server.panel.release(id, @decision.seen)
    }
  }

  <li class="seat">
    if place.holder is some(holder) {
      <div><strong>{holder.name}</strong><small>{place.seat.label}</small></div>
      match holder.progress {
        :asked => <span class="status warning">"Asked"</span>
        :seated => <span class="status">"Seated"</span>
        :signed => <span class="status success">"Signed"</span>
      }
      if holder.progress is not :signed {
        <button
          class="ghost small"
          aria-label="Release {holder.name}"
          on.click={await release(holder)}
        >
          "Release"
        </button>
      }
    } else {
      <AskForm id={id} seat={place.seat} candidates={candidates}/>
    }
  </li>
}

view AskForm(id: Text, seat: Seat, candidates: List<Person>) {
  var search = ""
  live options = candidates
    .map(person => combobox.Option { value: person.id, label: "{person.name} ({person.email})" })
    .filter(option => text_search.contains(option.label, @search))

  // allow(unchecked-edit): the field starts empty, and the server refuses a seat that has been filled.
  <form class="ask" on.submit={await Server.panel.ask(id, seat, form)}>
    <strong>{seat.label}</strong>
    <div class="picker">
      <div>
        <combobox.SearchableSelect
          name="judge_id"
          aria-label={seat.label}
          options={@options}
          on.search={@search = value}
          placeholder="Search by name or email"
          required
        />
      </div>
      <button aria-label="Ask the {seat.name} judge">"Ask"</button>
    </div>
  </form>
}
