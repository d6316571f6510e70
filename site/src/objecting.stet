// A judge's objection to the poem that they have open, or the way to make one.
import ../../src/desk { Fate, Listed }
import ../../src/objections
import ./forms { ReasonDialog }

pub view Objecting(id: Text, poem: Listed, is_judging: Bool) {
  var is_writing = false

  if poem.objection is some(own) {
    <div class="card stack objection">
      <h3>"Your objection to {poem.pen_name}"</h3>
      <p class="prose">{own.reason}</p>
      <p class="status" class.warning={own.fate is :waiting}>{what_became_of(own.fate)}</p>
    </div>
  } else if is_judging and poem.exit is none {
    <p><button class="ghost" on.click={@is_writing = true}>"Object to this poem"</button></p>
    if @is_writing {
      <ReasonDialog
        title="Object to {poem.pen_name}"
        detail="A secretary will read the poem, and either dismiss your objection or disqualify it. You can object to a poem only once."
        label="Your reason"
        hint="Secretaries see this with your name. The poet and the other judges don't."
        accept="Send the objection"
        on.send={await Server.objections.object(id, poem.id, value)}
        on.close={@is_writing = false}
      />
    }
  }
}

table what_became_of(fate: Fate) -> Str {
  :waiting    => "It's waiting for a secretary's ruling."
  :dismissed  => "A secretary dismissed it."
  :upheld     => "A secretary upheld it."
  :lapsed     => "It lapsed without a ruling."
  :overturned => "A secretary upheld it, and that ruling was overturned."
}
