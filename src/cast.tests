// The people and the first steps that the scenes share.
import calls { Seen }
import time
import server/scenarios { TestClient }
import ../share/poem { PenName, Poem }
import ../share/seats { Seat }
import ./competitions { Terms }
import ./office
import ./panel
import ./people { invited }

// A scene starts on 1 March 2027, so these close in a month.
pub fn usual_terms() -> Terms {
  closes = time.parse("2027-04-01T12:00:00Z") else panic("that's a time")
  Terms { title: "Eisteddfod Llanfair", theme: "Llanw", notes: "", line_limit: 4, closes }
}

pub fn open_competition(secretary: TestClient) -> Text {
  secretary.send(Server.office.open(usual_terms()))
}

pub fn poem_by(pen_name: PenName) -> Poem {
  Poem { pen_name, title: "Cerdd {pen_name}", verse: "Daw'r llanw\n\na'r trai" }
}

// Returns a new judge, who has been asked and has taken the seat.
pub fn seated(secretary: TestClient, id: Str, seat: Seat, name: Str) -> TestClient {
  (judge, judge_id) = invited(name)
  secretary.send(Server.panel.ask(id, seat, judge_id))
  judge.send(Server.panel.take_seat(id))
  judge
}

pub fn hand_over(secretary: TestClient, id: Str) {
  secretary.send(
    Server.office.hand_over(id, Seen.of(secretary.send(Server.competitions.one(id)).terms))
  )
}
