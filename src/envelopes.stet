// Reads a message's headers: who sent it and when, and what its subject says.
import ./mail { Message }
import ./subjects
import ./words { one_line }

// What other mail a message may hold. It's both a reply and a forward if its subject says "Fwd:"
// and its other headers show that it answers something.
pub data Origin { is_reply: Bool = false, is_forward: Bool = false }

pub data Envelope {
  poet: Text,        // The sender's name.
  recipients: Text,  // The names in the To header.
  title: Text,       // This is empty if the subject doesn't give one.
  subject: Text = "",
  thread: Text? = none,  // The subject that it starts or answers. A reply with no "Re:" has none.
  origin: Origin = Origin {},
}

pub fn read(message: Message) -> Envelope {
  claim result.subject == one_line(message.subject)

  poet = poet_name(message)
  subject = one_line(message.subject)
  parsed = subjects.parse(subject, poet, message.is_reply)
  Envelope {
    poet,
    recipients: message.recipient_names.join(" "),
    title: parsed.title,
    subject,
    thread: if message.is_reply and not parsed.is_reply { none } else { parsed.thread },
    origin: Origin { is_reply: message.is_reply or parsed.is_reply, is_forward: parsed.is_forward },
  }
}

// A clock that runs fast mustn't make a draft outlast its revisions.
pub fn time_sent(message: Message) -> Moment? {
  claim if message.received is some(received) { result is some(time) and time <= received }

  match (message.sent, message.received) {
    (some(sent), some(received)) => min(sent, received)
    else => message.sent else message.received
  }
}

// A key that sorts by time. A message with none counts as the oldest.
pub fn time_order(time: Moment?) -> (Bool, Moment) { (time is not none, time else Moment.epoch()) }

pub fn address_of(message: Message) -> Text { one_line(message.address).lower_ascii() }

pub fn is_from(addresses: [Text], message: Message) -> Bool {
  addresses.any(address => address.lower_ascii() == message.address.lower_ascii())
}

// The address as a `message` line gives it.
pub fn shown_address(address: Str) -> Text {
  if address.is_empty() { "-" } else { address }
}

fn poet_name(message: Message) -> Text {
  name = one_line(message.name)
  if name.cut(',') is (surname, some(given))
      and not given.is_blank()
      and not given.has(',')
      and not given.has('.') {
    return "{given.trim()} {surname}"
  }

  if not name.is_empty() and not name.has('@') { return name }
  user = one_line(message.address.cut('@').0.replace(".", " "))
  if user.is_empty() { "Anonymous" } else { user }
}
