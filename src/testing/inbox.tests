// Reading the mail that a scene's server has sent.
import server/scenarios { Checkpoint, becomes_true, last_as_reply, wait }

// Returns the code in the newest mail to them, which starts with a link that ends in it.
pub fn mailed_code(name: Str, since: Checkpoint) -> Text {
  to_them: Text = "MAIL {name.lower_ascii()}@example.com"
  expect becomes_true(20s, () => not since.outgoing_calls(to_them).is_empty())
  line = copy last_as_reply(since.outgoing_calls(to_them)).body.lines()[0]
  Text(line.cut('#').1 else line)
}

// The lines of the one mail that each officer gets, or none if nobody gets any.
pub fn mail_to_officers(since: Checkpoint, officers: [Str]) -> List<Text> {
  wait(10s)
  if since.outgoing_calls("MAIL").is_empty() { return [] }
  expect since.outgoing_calls("MAIL").size == officers.size
  bodies = officers.map(name => last_as_reply(since.outgoing_calls("MAIL {name}@example.com")).body)
  expect bodies.all(it => it == bodies[0])
  bodies[0].lines().filter(line => not line.is_blank()).map(line => Text(line))
}
