// What a competition calls its judges. It follows their accounts until the result is announced, and
// then keeps the names that they had.
part of state

pub data JudgeNames { senior: UserName, second: UserName, third: UserName }

pub fn JudgeNames.get(self, seat: Seat) -> UserName {
  match seat {
    :senior => @senior
    :second => @second
    :third => @third
  }
}

// Someone has to have been asked to take the seat.
pub fn State.judge_name(self, id: Str, competition: Competition, seat: Seat) -> Text {
  if competition.stage is :announced(_) {
    return @judge_names.get(id)?.get(seat) else panic("a result has its judges' names")
  }

  judge_id = competition.panel.get(seat) else panic("the caller has found a judge there")
  @names.get(judge_id) else ""
}

fn State.record_judge_names(edit self, id: Str) {
  @judge_names.insert(id, @present_judge_names(id) else panic("a result has three judges"))
}

// What the judges' accounts call them now.
fn State.present_judge_names(self, id: Str) -> JudgeNames? {
  // The rule calls this too, so only this claim would notice if it mixed up the seats.
  claim if result is some(found) {
    every seat: Seat {
      @competitions.row(id)?.panel.get(seat) is some(judge_id)
        and @names.row(judge_id) == found.get(seat)
    }
  }

  panel = try @competitions.get(id)?.panel
  JudgeNames {
    senior: try @names.get(try panel.senior),
    second: try @names.get(try panel.second),
    third: try @names.get(try panel.third),
  }
}

// Earlier releases saved a result without its judges' names. This gives it the ones that they have
// now, so it has to run before any request is served.
pub fn record_missing_judge_names() {
  if database.state().results_without_names().is_empty() { return }
  database.change(no_caller(), (db, _) => {
    for id in db.results_without_names() { db.record_judge_names(id) }
  })
}

fn State.results_without_names(self) -> List<Text> {
  @competitions.all().keys().filter(id => @is_announced(id) and not @judge_names.has(id))
}
