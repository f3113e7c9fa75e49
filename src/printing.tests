// Runs the whole program on messages, and reads its files back by name.
import ./anthology
import ./booklet { Height, Paper }
import ./checking
import ./mail { Message }
import ./samples { from_ana }
import ./words

pub data Printout {
  booklet: Text,
  index: Text,
  slips: Text,
  set_aside: Text,
  messages: Text,
  summary: Text,
  damaged_count: Size,
}

pub const usual_paper = Paper { width: 64, height: 48 }

// It fails if the answers are refused.
pub fn printed(
  messages: [Message],
  paper: Paper = usual_paper,
  answers: Str = "",
  teachers: [Text] = [],
) -> Printout {
  decided = checking.check(answers, messages, teachers)
  made = anthology.compile(messages, teachers, "Poems", paper, decided)
  Printout {
    booklet: file(made, "booklet.txt"),
    index: file(made, "index.txt"),
    slips: file(made, "slips.txt"),
    set_aside: file(made, "set-aside.txt"),
    messages: file(made, "messages.txt"),
    summary: made.summary,
    damaged_count: made.damaged_count,
  }
}

fn file(made: anthology.Anthology, name: Str) -> Text {
  made.documents.first_where(document => document.name == name)?.text else panic("no such file")
}

// The paper is wide enough that a wrap can be joined without its line being folded.
pub fn answered(messages: [Message], answers: Str, height: Height = 48) -> Printout {
  printed(messages, Paper { width: 90, height }, answers)
}

// Ana's only message, with these answers about it.
pub fn poem_answered(text: Str, answers: Str) -> Printout {
  answered([from_ana(4, "Rain", text)], "message 1 ana@x\n{answers}")
}

// Each poem's title and lines, if it has a page to itself.
pub fn Printout.poems(self) -> List<(Text, Text)> {
  @booklet.split('\x0c').list()[1..].map(page => {
    rows = page.lines().map(row => row.trim_prefix("  "))
    (copy rows[0], rows[4..rows.size - 1].join("\n").trim_end())
  })
}

// The slips' wording, however it's wrapped.
pub fn Printout.slip_text(self) -> Text { words.one_line(@slips) }

pub fn Printout.has_no_slip(self) -> Bool { @slip_text() == "Nothing is in doubt." }

pub fn Printout.sets_aside(self, text: Str) -> Bool {
  @set_aside.contains(text.lines().map(row => "    | {row}".trim_end() + "\n").join(""))
}

// The files that the class sees.
pub fn Printout.handouts(self) -> (Text, Text, Text) { (@booklet, @index, @slips) }
