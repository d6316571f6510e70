// The objections that are saved. One is never removed, so that its judge can see what became of it,
// and can't make it twice.
part of state

pub type Fate = waiting | dismissed | upheld | lapsed

// The reason's owner is the judge.
pub data Objection { reason: Private<Notes>, fate: Fate = :waiting }

// The ids of a competition, one of its poems and the judge who objects to it.
pub type ObjectionKey = (Text, Text, Text)

pub type Objections = store.Table<ObjectionKey, Objection>

pub fn State.is_waiting(self, key: ObjectionKey) -> Bool { @objections.get(key)?.fate == :waiting }

pub fn State.waiting_objections(self, id: Str) -> List<ObjectionKey> {
  claim every key: ObjectionKey {
    result.has(key) == (key.0 == id and @objections.row(key)?.fate == :waiting)
  }

  @objections.all().under(id).keys().filter(key => @is_waiting(key))
}

pub fn State.has_waiting_objection(self, id: Str) -> Bool {
  claim result == (any poem_id: Text, judge_id: Text {
    @objections.row((id, poem_id, judge_id))?.fate == :waiting
  })

  not @waiting_objections(id).is_empty()
}

pub fn State.settle(edit self, key: ObjectionKey, fate: Fate) {
  _ = @objections.update(key, objection => { objection.fate = fate })
}

pub fn State.lapse_objections_to(edit self, id: Str, poem_id: Str) {
  lapse(edit @objections, @waiting_objections(id).filter(key => key.1 == poem_id))
}

pub fn State.lapse_objections_by(edit self, id: Str, judge_id: Str) {
  lapse(edit @objections, @waiting_objections(id).filter(key => key.2 == judge_id))
}

fn lapse(edit objections: Objections, keys: [ObjectionKey]) {
  claim has_lapsed(objections, old objections, keys)

  for at, key in keys {
    invariant has_lapsed(objections, old objections, keys[..at])

    _ = objections.update(key, objection => { objection.fate = :lapsed })
  }
}

// Whether these have lapsed, and nothing else has changed.
spec fn has_lapsed(now: Objections, was: Objections, keys: [ObjectionKey]) -> Bool {
  every key: ObjectionKey {
    if keys.has(key) and was.row(key) is some(earlier) {
      identical(now.row(key), some(Objection { ..earlier, fate: :lapsed }))
    } else {
      identical(now.row(key), was.row(key))
    }
  }
}
