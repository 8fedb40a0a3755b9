// Turns the report into an email from the assistant director to the producers.
import smtp
import uuid
import ./production { Production }

pub data Draft { subject: Text, body: Text }

// Returns the whole message, ready to be saved as a .eml file or passed to a mail program.
pub fn write(production: Production, draft: Draft) -> Text {
  // The message is just what smtp wrote for this draft, from this sender to these producers.
  claim any smtp.Mail.write(mail, _, _, message) returned _ {
    message == result
      and mail.subject == draft.subject
      and mail.text == draft.body
      and mail.sender == production.sender
      and mail.to == production.producers
  }

  claim before smtp.Mail.write(_, _, _, message) { message.is_empty() }

  mail = smtp.Mail {
    sender: production.sender,
    to: production.producers,
    subject: draft.subject,
    text: draft.body,
    // This asks a mail program to open the file as a message to send, and not as one received.
    headers: [smtp.Header { name: "X-Unsent", value: "1" }],
  }

  var message = ""
  mail.write(Clock.now(), "{uuid.v4(Random.bytes(16))}", edit message) catch _ {
    panic("the names and the subject have been through input.one_line, so they're valid")
  }

  message
}
