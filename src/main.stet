// anthology MAIL OUT [--teacher ADDRESS]... [--title TEXT] [--width COLUMNS] [--height ROWS]
//   [--heads] [--answers FILE]
import cli
import grants
import io
import system
import ./anthology { Document }
import ./booklet { Height, Paper }
import ./checking
import ./folding { Width }
import ./mail { Mail, Message }
import ./mailboxes

// Turns emailed poems into a paged anthology.
data Options {
  mail: cli.File,  // an mbox file, a Maildir, an .eml file or a folder of them
  out: cli.File,  // the folder to write to
  teacher: List<Text>,  // an address whose messages aren't poems
  title: Text = "Class Poetry Anthology",  // the title on the cover
  width: Width = 64,  // columns on a page
  height: Height = 48,  // rows on a page
  heads: Bool,  // open each later page of a poem with its title and poet
  answers: cli.File?,  // the answers to the proof slips
}

Options is cli.Cli {
  mail as "MAIL",
  out as "OUT",
  teacher as "--teacher ADDRESS",
  title as "--title TEXT",
  width as "--width COLUMNS",
  height as "--height ROWS",
  heads as "--heads",
  answers as "--answers FILE"
}

type Failure { exit_code: u8, message: Text }

fn read_mail(file: cli.File) -> List<Message> {
  found = io.stat(file.path()) catch e { fail Failure { exit_code: 2, message: "{e}" } }
  if found is none {
    fail Failure { exit_code: 2, message: "{file}: no such file or folder" }
  }

  match Mail.messages(grants.readable(file.path())) {
    :ok(mailbox) => mailboxes.in_order(mailbox)
    :failed(e) => fail Failure { exit_code: 2, message: "{file}: {e.message}" }
    :timed_out | :canceled | :malformed => fail Failure {
      exit_code: 2,
      message: "{file}: Python gave no answer",
    }
  }
}

fn read_answers(file: cli.File?) -> Text {
  given = file else return ""
  io.read_text(given.path()) catch e { fail Failure { exit_code: 2, message: "{e}" } }
}

fn refuse_to_overwrite(input: Path, description: Str, documents: [Document], out: Path) {
  for document in documents {
    if io.is_same_file("{out}/{document.name}", input) {
      fail Failure {
        exit_code: 2,
        message: "{description} would be overwritten by {document.name}",
      }
    }
  }
}

fn save(documents: [Document], options: Options) {
  out = options.out.path()
  refuse_to_overwrite(options.mail.path(), "the mail", documents, out)
  if options.answers is some(file) {
    refuse_to_overwrite(file.path(), "the answers", documents, out)
  }

  io.make_folders(out)
  for document in documents { io.save("{out}/{document.name}", document.text) }
}

fn run(options: Options) {
  // Nothing is written unless the answers were accepted.
  claim before io.make_folders(_) { checking.check returned _ }
  claim before io.save(_, _) { checking.check returned _ }

  answers = read_answers(options.answers)
  messages = read_mail(options.mail)
  decided = checking.check(answers, messages, options.teacher) catch refusal {
    for fault in refusal.faults {
      io.print_error("anthology: line {fault.line}: {fault.reason}")
    }

    fail Failure { exit_code: 2, message: "the answers were refused, so nothing was written" }
  }

  paper = Paper { width: options.width, height: options.height, has_heads: options.heads }
  made = anthology.compile(messages, options.teacher, options.title, paper, decided)
  save(made.documents, options) catch io.Error(e) { fail Failure { exit_code: 3, message: "{e}" } }

  Console.print(made.summary)
  if made.damaged_count > 0 {
    count = made.damaged_count.with_noun("damaged message was", "damaged messages were")
    fail Failure { exit_code: 1, message: "{count} left out" }
  }
}

// cli.read takes an option's last value, which would cancel the first file's answers.
fn repeats_answers() -> Bool {
  args = Env.args()
  end = args.find_where(arg => arg == "--") else args.size
  args[..end].count(arg => arg.cut('=').0 == "--answers") > 1
}

fn main() -> u8 {
  options = cli.read<Options>("anthology") catch e { return cli.report(e) }
  if repeats_answers() {
    return cli.report(cli.invalid("anthology", "--answers was given twice"))
  }

  run(options) catch failure {
    return io.report(failure.exit_code, "anthology: {system.unquoted_line(failure.message)}")
  }

  0
}
