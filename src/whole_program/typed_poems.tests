// Generated poems, as a student would type them.
import /src/mail { Message }
import /src/mail_programs { Program, Typed }

pub table Phrase | text: Str {
  short          | "Teh rain,"
  shouted        | "AND—why?!"
  accented       | "“naïve” café"
  long           | "the river goes on and on, under the bridge"
  longer         | "i thought of Everything i'd left out there in the weather"
}

pub type Indent = Int where 0 <= it <= 9
pub data Verse { follows_gap: Bool, indent: Indent, first: Phrase, second: Phrase?, third: Phrase? }

pub fn typed_poem(verses: [Verse]) -> List<Typed> {
  var rows: List<Typed> = [Typed { text: "it begins" }, Typed { text: "like this" }]
  for verse in verses {
    if verse.follows_gap { rows.push(Typed {}) }
    text = [some(verse.first), verse.second, verse.third].filter_map(each => each?.text).join(" ")
    rows.push(Typed { indent: verse.indent, text })
  }

  rows
}

pub fn in_a_letter(program: Program, poem: [Typed]) -> Message {
  rows =
    [Typed { text: "Hi Ms. Lee," }, Typed {}] + poem + [Typed {}, Typed { text: "Thanks, Ana" }]
  Message { ..mail_programs.send(program, rows), name: "Ana Ruiz", subject: "Weather" }
}
