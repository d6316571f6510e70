// The people and the first steps that the scenes share.
import time
import server/scenarios { TestClient }
import ./competitions { Terms }
import ./office

// A scene starts on 1 March 2027, so these close in a month.
pub fn usual_terms() -> Terms {
  closes = time.parse("2027-04-01T12:00:00Z") else panic("that's a time")
  Terms { title: "Eisteddfod Llanfair", theme: "Llanw", notes: "", line_limit: 4, closes }
}

pub fn open_competition(secretary: TestClient) -> Text {
  secretary.send(Server.office.open(usual_terms()))
}
