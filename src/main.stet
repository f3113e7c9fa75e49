// anthology MAIL OUT [--teacher ADDRESS]... [--title TEXT] [--width COLUMNS] [--height ROWS]
import cli
import grants
import io
import system
import ./anthology { Document }
import ./booklet { Height, Paper }
import ./folding { Width }
import ./mail { Mail, Message }

// Turns emailed poems into a paged anthology.
data Options {
  mail: cli.File,  // an mbox file, a Maildir, an .eml file or a folder of them
  out: cli.File,  // the folder to write to
  teacher: List<Text>,  // an address whose messages aren't poems
  title: Text = "Class Poetry Anthology",  // the title on the cover
  width: Width = 64,  // columns on a page
  height: Height = 48,  // rows on a page
}

Options is cli.Cli {
  mail as "MAIL",
  out as "OUT",
  teacher as "--teacher ADDRESS",
  title as "--title TEXT",
  width as "--width COLUMNS",
  height as "--height ROWS"
}

type Failure { exit_code: u8, message: Text }

fn read_mail(file: cli.File) -> List<Message> {
  found = io.stat(file.path()) catch e { fail Failure { exit_code: 2, message: "{e}" } }
  if found is none {
    fail Failure { exit_code: 2, message: "{file}: no such file or folder" }
  }

  match Mail.messages(grants.readable(file.path())) {
    :ok(messages) => messages
    :failed(e) => fail Failure { exit_code: 2, message: "{file}: {e.message}" }
    :timed_out | :canceled | :malformed => fail Failure {
      exit_code: 2,
      message: "{file}: Python gave no answer",
    }
  }
}

fn save(documents: [Document], out: Path, mail: Path) {
  for document in documents {
    if io.is_same_file("{out}/{document.name}", mail) {
      fail Failure { exit_code: 2, message: "the mail would be overwritten by {document.name}" }
    }
  }

  io.make_folders(out)
  for document in documents { io.save("{out}/{document.name}", document.text) }
}

fn run(options: Options) {
  messages = read_mail(options.mail)
  made = anthology.compile(messages, options.teacher, options.title, Paper {
    width: options.width,
    height: options.height,
  })

  save(made.documents, options.out.path(), options.mail.path()) catch io.Error(e) {
    fail Failure { exit_code: 3, message: "{e}" }
  }

  Console.print(made.summary)
  if made.damaged_count > 0 {
    count = made.damaged_count.with_noun("damaged message was", "damaged messages were")
    fail Failure { exit_code: 1, message: "{count} left out" }
  }
}

fn main() -> u8 {
  options = cli.read<Options>("anthology") catch e { return cli.report(e) }
  run(options) catch failure {
    return io.report(failure.exit_code, "anthology: {system.unquoted_line(failure.message)}")
  }

  0
}
