#!/usr/bin/env python3
"""Saves messages as .eml files, and expects each answer to reach the message that it was written for."""
import os
import subprocess
from pathlib import Path

POEM = "the rain comes down\nupon the roof\nand all night long\nI hear it fall\n"


def date(day):
    return f"{day} Jan 2027 09:00:00 +0000"


def message(subject, body, sent):
    return f"From: Ana Ruiz <ana@school.example>\nSubject: {subject}\nDate: {date(sent)}\n\n{body}"


def run(mail, *options):
    subprocess.run([os.environ["PROGRAM"], mail, "out", *options], check=True, stdout=subprocess.DEVNULL)


def check_revision_saved_later():
    mail = Path("mail")
    mail.mkdir()
    Path("answers.txt").write_text("message 1 ana@school.example\ndrop\n")
    (mail / "Rain.eml").write_text(message("Rain", POEM, sent=4))
    (mail / "Rain (1).eml").write_text(message("Rain", POEM + "until the morning\n", sent=5))
    run(mail, "--answers", "answers.txt")
    assert "until the morning" in Path("out/booklet.txt").read_text("utf-8"), "the revision was dropped"


check_revision_saved_later()
