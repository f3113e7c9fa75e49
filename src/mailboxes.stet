// Puts the messages in the order that gives them their numbers.
import ./envelopes { time_order, time_sent }
import ./mail { Mailbox, Message }

// Answers name a message by its number, and a new file's name could sort anywhere. So loose files
// go by their time, as revisions do. Ties keep their order.
pub fn in_order(take mailbox: Mailbox) -> List<Message> {
  claim is_permutation(result, old mailbox.messages)
  claim if not old mailbox.is_loose { identical(result, old mailbox.messages) }
  claim if old mailbox.is_loose {
    every at in 0..result.size {
      every before in 0..at {
        not is_later(time_sent(result[before]), time_sent(result[at]))
      }
    }
  }

  var messages = take mailbox.messages
  if mailbox.is_loose { messages.sort_by(message => time_order(time_sent(message))) }
  messages
}

spec fn is_later(time: Moment?, other: Moment?) -> Bool {
  time is some(first) and (other is none or (other is some(second) and first > second))
}
