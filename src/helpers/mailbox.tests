// The mail about games that a scene's members have been sent.
import server/scenarios { Checkpoint, checkpoint, last_as_reply, wait }
import ./timing { wait_until }

// The first line of the one mail that they've been sent, if any.
pub fn mail_to(name: Str, since: Checkpoint) -> Text? {
  to_them: Text = "MAIL {name}@example.com"
  sent = since.outgoing_calls(to_them)
  expect sent.size <= 1
  if sent.is_empty() { none } else { Text(last_as_reply(sent).body.lines()[0]) }
}

// The subjects of the reminders that they've been sent.
pub fn reminders_to(name: Str, since: Checkpoint) -> List<Text> {
  to_them: Text = "MAIL {name}@example.com"
  since.outgoing_calls(to_them)
    .map(it => it.header("subject"))
    .filter(it => it.starts_with("Your time"))
}

// Bo is sent no reminder until this time, and then one.
pub fn expect_reminder_at(due: Moment) {
  earlier = checkpoint()
  wait_until(due - 1s)
  expect reminders_to("bo", earlier) == []
  wait(5s)
  expect reminders_to("bo", earlier).size == 1
}
