// Reading the mail that the club has sent.
import server/scenarios { Checkpoint, OutgoingCall, becomes_true, checkpoint, last_as_reply, wait }

// This lets the mail that's waiting go first.
pub fn quiet_checkpoint() -> Checkpoint {
  wait(1m)
  checkpoint()
}

// The mails that have gone to them so far, with their headers. A code to join goes to the address
// in lower case, and an invitation to it as it was typed.
pub fn sent_to(name: Str, since: Checkpoint) -> List<OutgoingCall> {
  since.outgoing_calls("MAIL").filter(sent => {
    sent.text.lower_ascii().starts_with("mail {name.lower_ascii()}@example.com")
  })
}

// Waits for their news, and returns what each mail says before the link to the club. None may have
// the place or the note that the tests' meetings use.
pub fn mail_to(name: Str, since: Checkpoint) -> List<Text> {
  wait(1m)
  sent_to(name, since).map(sent => {
    expect not sent.contains("Room 2") and not sent.contains("Bring a book")
    lines = last_as_reply([sent]).body.lines()
    lines[..lines.size - 4].join("\n")
  })
}

// Returns the code in the newest mail to them, which starts with that or with a link that ends in
// it.
pub fn mailed_code(name: Str, since: Checkpoint) -> Text {
  expect becomes_true(20s, () => not sent_to(name, since).is_empty())
  line = copy last_as_reply(sent_to(name, since)).body.lines()[0]
  Text(line.cut('#').1 else line)
}
