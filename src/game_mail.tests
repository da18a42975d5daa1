import server/scenarios { checkpoint, last_as_reply, wait }
import ./helpers/pairing { new_game }
import ./helpers/timing { days }
import ./main { play }

with scenarios

test "a notice and a reminder have the same sender, and the same paragraphs after their subject" {
  play(() => {
    (pair, since) = (new_game(pace: 3), checkpoint())
    pair.play_line("c1d3")
    wait(days(3))
    sent = since.outgoing_calls("MAIL bo@example.com")
    expect sent.map(it => it.header("subject")) == [
      "It's your move in Harbor Lights with ann",
      "Your time in Harbor Lights with ann runs out on 2027-03-04 at 09:00 UTC",
    ]
    for message in sent {
      expect message.header("from") == "Board Games by Post <app@example.com>"
      expect last_as_reply([message]).body.lines() == [
        "{message.header("subject")}.",
        "",
        "It's on your desk: https://app.example/",
        "",
        "To stop these emails, go to https://app.example/account",
      ]
    }
  })
}
