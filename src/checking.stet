// Checks the answers against the mail and each other, so that every one of them can be applied.
import unicode
import ./answers { Entry, Fault, Section }
import ./deciding
import ./envelopes { address_of, is_from }
import ./mail { Message }
import ./rulings { Rulings }
import ./versions

// It has every bad line, in order.
pub data Refusal { faults: List<Fault> }

pub fn check(text: Str, messages: [Message], teachers: [Text]) -> Rulings {
  sheet = answers.parse(text)
  var faults = copy sheet.faults, decided = Rulings {}

  for footer in sheet.footers {
    is_found = messages.any(message => {
      not is_from(teachers, message)
        and versions.read(message, envelopes.read(message).origin, [copy footer.phrase])
          .has_footer()
    })

    if is_found {
      decided.footers.push(footer.phrase)
    } else {
      faults.push(Fault {
        line: footer.line,
        reason: "no line of a student's mail begins with these words, outside quoted mail",
      })
    }
  }

  senders = Set.of(messages.filter_map(message => {
    if is_from(teachers, message) { none } else { unicode.lower(address_of(message)) }
  }))

  for pair in sheet.pairs {
    if [pair.first, pair.second].find_where(each => not senders.has(unicode.lower(each)))
        is some(at) {
      which = if at == 0 { "first" } else { "second" }
      faults.push(Fault {
        line: pair.line,
        reason: "no student's message is from the {which} address",
      })
    } else {
      decided.unite(pair.first, pair.second)
    }
  }

  var entries = Map<Size, List<Entry>>()
  for section in sheet.sections {
    number = message_number(section, messages, teachers, decided) catch Fault(fault) {
      faults.push(fault)
      continue
    }

    entries.get_or_insert(number, []).extend(section.entries)
  }

  for number, given in entries {
    if given.is_empty() { continue }
    decided.by_number[number] =
      deciding.rule(number, messages[number - 1], decided.footers, given, edit faults)
  }

  if not faults.is_empty() {
    fail Refusal { faults: faults.sorted_by(fault => fault.line) }
  }

  decided
}

fn message_number(
  section: Section,
  messages: [Message],
  teachers: [Text],
  decided: Rulings,
) -> Size {
  claim if succeeds {
    1 <= result <= messages.size and not is_from(teachers, messages[result - 1])
  }

  line = section.line
  if section.header.size < 2 { fail Fault { line, reason: answers.usage("message") } }
  number = section.header[0].parse_digits(10)
    else fail Fault { line, reason: answers.usage("message") }
  if not 1 <= number <= messages.size { fail Fault { line, reason: "there's no such message" } }

  message = messages[number - 1]
  if is_from(teachers, message) { fail Fault { line, reason: "that message is the teacher's" } }

  // A quoted address may have spaces in it.
  given = section.header[1..].join(" ")
  sender = envelopes.shown_address(address_of(message))
  if decided.counted_address(unicode.lower(given))
      != decided.counted_address(unicode.lower(sender)) {
    fail Fault { line, reason: "message {number} has the address {sender}" }
  }

  number
}
