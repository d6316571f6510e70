import server/scenarios { Checkpoint, checkpoint, last_as_reply, wait }
import ./cast { announce, festival }
import ./main { play }

pub fn mail_to(name: Str, since: Checkpoint) -> List<Text> {
  since.outgoing_calls("MAIL {name}@example.com").map(call => last_as_reply([call]).body)
}

test "judges are told when they're asked and when the poems come" with scenarios {
  play(() => {
    since = checkpoint()
    f = festival()
    wait(1m)
    about_desk = mail_to(each("mair", "huw", "non"), since)
      .filter(it => it.contains("/competitions/{f.id}/desk"))
    expect about_desk.count(it => it.contains("You've been asked")) == 1
    expect about_desk.count(it => it.contains("the poems are on your desk")) == 1
  })
}

test "each poet gets the same mail at the announcement, whether or not they won" with scenarios {
  play(() => {
    f = festival()
    f.adjudicate("Alaw | Brân Cadno", "Alaw | Brân Cadno", "Alaw | Brân Cadno")
    wait(1m)
    since = checkpoint()
    announce(f.secretary, f.id)
    wait(1m)
    to_winner = mail_to("ann", since)
    expect to_winner.size == 1
      and to_winner[0].contains("https://app.example/competitions/{f.id}/entry")
    expect mail_to("bo", since) == to_winner and mail_to("cy", since) == to_winner
    expect mail_to("mair", since).is_empty()
  })
}
