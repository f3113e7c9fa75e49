// Opens the messages with Python's mailbox, email and html.parser modules. mail.py answers the
// port. It only decodes, and every decision about a poem is made in Stet.
import glue
import grants

pub data Plain {
  text: Text,
  is_flowed: Bool = false,      // The mail program marked its own breaks with a space (RFC 3676).
  deletes_space: Bool = false,  // That space isn't part of the text.
}

pub data Tag { name: Text, attributes: Map<Text, Text> = Map() }

// A piece of HTML, with its character references already decoded.
pub type Token = open(Tag) | close(Text) | text(Text)

pub data Message {
  name: Text = "",
  address: Text = "",
  recipient_names: List<Text> = [],
  subject: Text = "",
  sent: Moment? = none,
  received: Moment? = none,
  is_reply: Bool = false,
  plain: Plain? = none,
  formatted: List<Token> = [],
  attachments: List<Text> = [],
  is_charset_guessed: Bool = false,
  damage: Text? = none,  // Why some or all of the message couldn't be read.
}

pub data Mailbox {
  messages: List<Message>,
  is_loose: Bool,  // They're a folder's .eml files, in order of their names.
}

pub port Mail {
  // Reads an mbox file, a Maildir, an .eml file or a folder of them.
  messages(path: grants.Readable) readonly within forever -> ok(Mailbox) | failed(glue.LibraryError)
}
