// The objections that are saved. One is never removed, so that its judge can see what became of it,
// and can't make it twice.
part of state

// One that was upheld is `overturned` when its poem is put back.
pub type Fate = waiting | dismissed | upheld | lapsed | overturned

// The reason's owner is the judge.
pub data Objection { reason: Private<Notes>, fate: Fate = :waiting }

// The ids of a competition, one of its poems and the judge who objects to it.
pub type ObjectionKey = (Text, Text, Text)

pub type Objections = store.Table<ObjectionKey, Objection>

pub fn State.is_waiting(self, key: ObjectionKey) -> Bool { @objections.get(key)?.fate == :waiting }

pub fn State.waiting_objections(self, id: Str) -> List<ObjectionKey> {
  claim every key: ObjectionKey {
    result.has(key) == (key.0 == id and @objections.row(key)?.fate == :waiting)
  }

  @objections.all().under(id).keys().filter(key => @is_waiting(key))
}

pub fn State.has_waiting_objection(self, id: Str) -> Bool {
  claim result == (any poem_id: Text, judge_id: Text {
    @objections.row((id, poem_id, judge_id))?.fate == :waiting
  })

  not @waiting_objections(id).is_empty()
}

pub fn State.objections_to(self, id: Str, poem_id: Str, fate: Fate) -> List<ObjectionKey> {
  claim every key: ObjectionKey {
    result.has(key) == (key.0 == id and key.1 == poem_id and @objections.row(key)?.fate == fate)
  }

  keys = @objections.all().under(id).keys()
  keys.filter(key => key.1 == poem_id and @objections.get(key)?.fate == fate)
}

pub fn State.settle(edit self, key: ObjectionKey, fate: Fate) {
  _ = @objections.update(key, objection => { objection.fate = fate })
}

pub fn State.lapse_objections_to(edit self, id: Str, poem_id: Str) {
  settle_all(edit @objections, @waiting_objections(id).filter(key => key.1 == poem_id), :lapsed)
}

pub fn State.lapse_objections_by(edit self, id: Str, judge_id: Str) {
  settle_all(edit @objections, @waiting_objections(id).filter(key => key.2 == judge_id), :lapsed)
}

fn State.overturn_ruling_on(edit self, id: Str, poem_id: Str) {
  settle_all(edit @objections, @objections_to(id, poem_id, :upheld), :overturned)
}

fn settle_all(edit objections: Objections, keys: [ObjectionKey], fate: Fate) {
  claim has_settled(objections, old objections, keys, fate)

  for at, key in keys {
    invariant has_settled(objections, old objections, keys[..at], fate)

    _ = objections.update(key, objection => { objection.fate = fate })
  }
}

// Whether these have that fate, and nothing else has changed.
spec fn has_settled(now: Objections, was: Objections, keys: [ObjectionKey], fate: Fate) -> Bool {
  every key: ObjectionKey {
    if keys.has(key) and was.row(key) is some(earlier) {
      identical(now.row(key), some(Objection { ..earlier, fate }))
    } else {
      identical(now.row(key), was.row(key))
    }
  }
}
