#!/usr/bin/env python3
"""Saves messages as .eml files, and expects each answer to reach the message that it was written for."""
import os
import random
import re
import subprocess
from pathlib import Path

POEM = "the rain comes down\nupon the roof\nand all night long\nI hear it fall\n"


def date(day):
    return f"{day} Jan 2027 09:00:00 +0000"


def message(subject, body, sent, received=None):
    dates = (f"Date: {date(sent)}\n" if sent else "") + (f"Received: by school.example; {date(received)}\n" if received else "")
    return f"From: Ana Ruiz <ana@school.example>\nSubject: {subject}\n{dates}\n{body}"


def run(mail, *options):
    subprocess.run([os.environ["PROGRAM"], mail, "out", *options], check=True, stdout=subprocess.DEVNULL)


def check_revision_saved_later():
    mail = Path("mail")
    mail.mkdir()
    Path("answers.txt").write_text("message 1 ana@school.example\ndrop\n")
    (mail / "Rain.eml").write_text(message("Rain", POEM, sent=4))
    (mail / "Rain (1).eml").write_text(message("Rain", POEM + "until the morning\n", sent=5))
    run(mail, "--answers", "answers.txt")
    assert "until the morning" in Path("out/booklet.txt").read_text("utf-8"), "the revision was dropped"


def numbered(mail):
    """Returns the subjects in order of their messages' numbers."""
    run(mail)
    return re.findall("“(.*)”", Path("out/messages.txt").read_text("utf-8"))


def check_numbers(folder):
    """Each message has its file's name as its subject. Few days are drawn, so that there are ties."""
    *names, newest = (f"m{number}" for number in random.sample(range(10, 100), 9))
    days = {name: random.choices([None, 1, 2, 3, 4], k=2) for name in sorted(names)}
    texts = {name: message(name, POEM, *days[name]) for name in days}
    for part in ("eml", "maildir/cur", "maildir/new"):
        (folder / part).mkdir(parents=True)
    for name, text in texts.items():
        (folder / "eml" / f"{name}.eml").write_text(text)
        (folder / "maildir/cur" / f"{name}.eml").write_text(text)
    (folder / "mbox").write_text("".join(f"From - Mon Jan  4 09:00:00 2027\n{text}\n" for text in texts.values()))

    by_time = sorted(days, key=lambda name: min(filter(None, days[name]), default=0))
    assert numbered(folder / "eml") == by_time, f"not in order of time: {days}"
    assert numbered(folder / "maildir") == numbered(folder / "mbox") == list(texts), f"reordered: {days}"

    (folder / "eml" / f"{newest}.eml").write_text(message(newest, POEM, sent=5))
    assert numbered(folder / "eml") == by_time + [newest], f"{newest} moved a number: {days}"


random.seed(1)
for trial in range(8):
    check_numbers(Path(f"trial{trial}"))
check_revision_saved_later()
