// anthology MAIL
import cli
import grants
import io
import ./mail { Mail }

// Turns emailed poems into a paged anthology.
data Options {
  mail: cli.File,  // an mbox file, a Maildir, an .eml file or a folder of them
}

Options is cli.Cli { mail as "MAIL" }

fn main() -> u8 {
  options = cli.read<Options>("anthology") catch e { return cli.report(e) }
  :ok(messages) = Mail.messages(grants.readable(options.mail.path()))
    else return io.report(2, "anthology: can't read {options.mail}")

  Console.print("Read {messages.size.with_noun("message", "messages")}.")
  0
}
