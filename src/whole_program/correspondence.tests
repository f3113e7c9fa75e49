// Generated mail from two students, compared with a model of the rules for replies and revisions.
import /src/mail { Message }
import /src/printing { printed }
import /src/samples { chat, from_ana, rain, snow }

table Topic | subject: Str | title: Str {
  labeled   | "Poem: Rain" | "Rain"
  rain      | "Rain"       | "Rain"
  snow      | "Snow"       | "Snow"
  vague     | "my poem"    | ""
}

table Top | title: Str {
  nothing | ""
  rain    | "Rain"
  snow    | "Snow"
}

// These have no wording in common, and none is twice as long as another.
table Body | text: Str {
  rain     | rain
  snow     | snow
  chat     | chat
}

type Kind = new_thread | reply | short_reply
type Day = Int where 0 <= it <= 3
data Email { day: Day, is_ben: Bool, kind: Kind, topic: Topic, top: Top, body: Body }
type Emails = List<Email> where it.size <= 10

// The last word is the message's number, to show where its text ends up.
fn Email.text(self, number: Int) -> Text {
  if @kind is :short_reply { return "Did you get it? #{number}" }
  "{@top.title}\n\n{@body.text} #{number}".trim_start()
}

fn Email.message(self, number: Int) -> Message {
  subject = "{if @kind is :new_thread { "" } else { "Re: " }}{@topic.subject}"
  Message { ..from_ana(@day, subject, @text(number)), address: if @is_ben { "b@x" } else { "a@x" } }
}

// A poem in the model. `latest` is the number of its latest revision.
data Version { email: Email, title: Text, number: Int, latest: Int, remarks: List<Int> = [] }

// The rules for replies and revisions, applied to one message at a time.
fn model(emails: [Email]) -> List<Version> {
  var versions = List<Version>()
  for at in List.filled_by(emails.size, at => at).sorted_by(at => emails[at].day) {
    email = emails[at]
    if email.kind is :short_reply { continue }

    is_untitled_reply = email.kind is :reply and email.top is :nothing
    keeps_words = versions.any(each => email.keeps_words_of(each))
    if is_untitled_reply and not keeps_words and versions.any(each => email.follows(each)) {
      for edit each in versions {
        if email.follows(each) { each.remarks.push(at + 1) }
      }

      continue
    }

    title = if email.top is :nothing and email.kind is :new_thread {
      email.topic.title
    } else {
      email.top.title
    }

    replaced = versions
      .filter(each => each.latest == each.number and each.email.is_ben == email.is_ben)
      .filter(each => email.keeps_words_of(each) or (title != "" and each.title == title))
      .map(each => each.number)
    for edit each in versions {
      if replaced.has(each.latest) { each.latest = at + 1 }
    }

    draft = versions.last_where(each => email.keeps_words_of(each) and each.title != "")
    kept_title: Text = if title != "" { title } else { draft?.title else "" }
    versions.push(Version { email, title: kept_title, number: at + 1, latest: at + 1 })
  }

  versions
}

fn Email.keeps_words_of(self, poem: Version) -> Bool {
  @is_ben == poem.email.is_ben and @body == poem.email.body
}

fn Email.follows(self, poem: Version) -> Bool {
  gives_title = @topic.title != "" and @topic.title == poem.title
  is_in_thread = poem.email.kind is :new_thread and poem.email.topic == @topic
  @is_ben == poem.email.is_ben and (gives_title or is_in_thread)
}

test "in any correspondence, the latest poems are printed and the rest is set aside" (
  emails: Emails,
) {
  made = printed(List.filled_by(emails.size, at => emails[at].message(at + 1)))
  versions = model(emails)
  slips = made.slip_text().split_text("Proof slip").list()
  for at, email in emails {
    number = at + 1
    version = versions.first_where(each => each.number == number)
    is_printed = made.booklet.contains("#{number}\n")
    expect is_printed == (version?.latest == number)
    if version is none {
      expect made.sets_aside(email.text(number))
    } else {
      expect is_printed != made.sets_aside("{email.body.text} #{number}")
    }

    followed = versions.filter(each => each.remarks.has(number)).map(each => each.latest)
    named_on = slips.filter(slip => slip.contains("Message {number} was taken as a remark"))
    expect named_on.size == Set.of(followed).size
    expect followed.all(poem => named_on.any(slip => slip.contains("from message {poem} ")))
  }

  for version in versions.filter(each => each.latest == each.number) {
    title = if version.title == "" { "Untitled" } else { version.title }
    expect made.poems().has((title, "{version.email.body.text} #{version.number}"))
  }

  left_out = emails.size - versions.size
  expect made.summary.contains("No poem was taken from {left_out} message") == (left_out > 0)
}

test "a poem that leaves the booklet for other words or another title causes a slip" (
  emails: Emails,
) {
  made = printed(List.filled_by(emails.size, at => emails[at].message(at + 1)))
  versions = model(emails)
  for draft in versions.filter(each => each.latest != each.number) {
    revision = versions.first_where(each => each.number == draft.latest) else panic("no revision")
    is_retitled = draft.title != "" and draft.title != revision.title
    if draft.email.body != revision.email.body or is_retitled {
      expect made.slip_text().contains("from message {revision.number} ")
    }
  }
}
