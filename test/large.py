#!/usr/bin/env python3
"""Runs the built program on a whole school's mail, and reads each poem back, with and without answers and heads."""
import mailbox
import os
import random
import subprocess
import textwrap
from email.message import EmailMessage

POETS, REVISIONS, WIDTH, HEIGHT = 500, 2, 50, 24
random.seed(1)
WORDS = ["".join(random.choices("bcdjkqxzé", k=random.randint(3, 8))) + random.choice(["", ",", "!"]) for _ in range(3000)]


def make_line():
    return " " * random.choice([0, 2, 6]) + " ".join(random.choices(WORDS, k=random.randint(2, 16)))


def make_message(poet, day, stanzas):
    rows = ["Hi Ms. Lee,", ""] + "\n\n".join("\n".join(stanza) for stanza in stanzas).split("\n")
    message = EmailMessage()
    message["From"] = f"Poet {poet} <{poet}@school.example>"
    message["Subject"] = f"Study {poet}"
    message["Date"] = f"{day} Jan 2027 08:00:00 +0000"
    message.set_content("\n".join(textwrap.fill(row, 72) for row in rows))
    message.add_alternative("".join(f"<div>{row or '<br>'}</div>" for row in rows), subtype="html")
    return message


latest, box = {}, mailbox.mbox("school.mbox")
for poet in range(POETS):
    stanzas = [[make_line().strip() for _ in range(2)]]
    for day in range(1, REVISIONS + 1):
        stanzas = stanzas + [[make_line() for _ in range(random.randint(1, 5))] for _ in range(3)]
        box.add(make_message(poet, day, stanzas))
    latest[f"Study {poet}"] = stanzas
box.close()


def printed_poems(*options):
    """No stanza here is longer than a page, so each page has to hold whole ones."""
    subprocess.run([os.environ["PROGRAM"], "school.mbox", "out", f"--width={WIDTH}", f"--height={HEIGHT}", *options], check=True)
    printed, title = {}, None
    with open("out/booklet.txt", encoding="utf-8") as booklet:
        pages = booklet.read().split("\f")
    for page in pages[1:]:
        rows = page.splitlines()
        assert len(rows) == HEIGHT and all(len(row) <= WIDTH for row in rows), page
        if rows[1].startswith("  ─"):
            title, byline, rows = rows[0].strip(), rows[2].strip(), rows[3:]
        elif "--heads" in options:
            assert rows[:2] == [f"  {title}, {byline} (continued)", ""], page
            rows = rows[2:]
        for stanza in "\n".join(rows[:-1]).strip("\n").split("\n\n"):
            first, *continuations = stanza.split("\n↳")
            unfolded = " ".join([first, *(part.lstrip(" ") for part in continuations)])
            printed.setdefault(title, []).append([line[2:] for line in unfolded.split("\n")])
    return printed


assert printed_poems() == latest
assert printed_poems("--heads") == latest

# Every poem is retitled, gains a gap, and loses its last stanza to a footer or to `last`.
answered = {}
with open("answers.txt", "w", encoding="utf-8") as answers:
    for poet, (title, ((top, second), *middle, end)) in enumerate(latest.items()):
        print(f"message {(poet + 1) * REVISIONS} {poet}@school.example", file=answers)
        print(f"title {title} again\nfirst {top}\ngap {top} | {second}", file=answers)
        print(f"footer {end[0]}" if poet % 100 == 99 else f"last {middle[-1][-1]}", file=answers)
        answered[f"{title} again"] = [[top], [second], *middle]

assert printed_poems("--answers=answers.txt") == answered
