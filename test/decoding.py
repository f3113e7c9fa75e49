#!/usr/bin/env python3
"""Saves known poems in the ways that mail is saved, and expects each back from the booklet."""
import os
import subprocess


def printed(mbox):
    """Returns the text of each poem, in the booklet's order."""
    with open("class.mbox", "wb") as file:
        file.write(mbox)
    subprocess.run([os.environ["PROGRAM"], "class.mbox", "out"], check=True, stdout=subprocess.DEVNULL)
    with open("out/booklet.txt", encoding="utf-8") as booklet:
        pages = booklet.read().split("\f")[1:]
    return ["\n".join(row[2:] for row in page.split("\n")[4:-2]).strip() for page in pages]


def message(number, body, headers="", separator="From - Mon Jan  4 09:00:00 2027"):
    return f"{separator}\nFrom: poet{number:03}@school.example\nSubject: Rain\n{headers}\n".encode() + body + b"\n\n"


SEPARATORS = [
    ("From ana@school.example Mon Jan  4 09:00:00 2027", ""),
    ("From 1853@xxx Mon Jan 04 09:00:00 +0000 2027", ""),
    ("From - Mon Jan 04 09:00:00 2027", ""),
    ("From MAILER-DAEMON Mon Jan  4 09:00 2027", ""),
    ("From ana@school.example 2027-01-04", ""),
    ("From ana@school.example", ""),
    ("From MAILER-DAEMON", ""),
    ("From - ", ""),
    ("From ", ""),
    ("From Ana Ruiz", "Message-ID: <1@school.example>\n"),
]
FROM_LINES = ["From the hills", "From home", "From midnight to 4:30 in 2020", "From here Mon to Fri at 9:00"]
NEXT_LINES = ["and back", "Monday: nothing", "From: the sea\nTo: the shore"]


def check_separators():
    poems = [f"i waited\nand waited{gap}{line}\n{below}" for gap in ("\n", "\n\n") for line in FROM_LINES for below in NEXT_LINES]
    for separator, headers in SEPARATORS:
        mbox = b"".join(message(number, poem.encode(), headers, separator) for number, poem in enumerate(poems))
        for line_end in (b"\n", b"\r\n"):
            assert printed(mbox.replace(b"\n", line_end)) == poems, (separator, line_end)


check_separators()
