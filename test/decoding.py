#!/usr/bin/env python3
"""Saves known poems in the ways that mail is saved, and expects each back from the booklet."""
import base64
import os
import quopri
import subprocess


def printed(mbox):
    """Returns the text of each poem, in the booklet's order."""
    with open("class.mbox", "wb") as file:
        file.write(mbox)
    subprocess.run([os.environ["PROGRAM"], "class.mbox", "out"], check=True, stdout=subprocess.DEVNULL)
    with open("out/booklet.txt", encoding="utf-8") as booklet:
        pages = booklet.read().split("\f")[1:]
    return ["\n".join(row[2:] for row in page.split("\n")[4:-2]).strip() for page in pages]


def message(number, body, headers="", separator="From - Mon Jan  4 09:00:00 2027"):
    return f"{separator}\nFrom: poet{number:03}@school.example\nSubject: Rain\n{headers}\n".encode() + body + b"\n\n"


SEPARATORS = [
    ("From ana@school.example Mon Jan  4 09:00:00 2027", ""),
    ("From 1853@xxx Mon Jan 04 09:00:00 +0000 2027", ""),
    ("From - Mon Jan 04 09:00:00 2027", ""),
    ("From MAILER-DAEMON Mon Jan  4 09:00 2027", ""),
    ("From ana@school.example 2027-01-04", ""),
    ("From ana@school.example", ""),
    ("From MAILER-DAEMON", ""),
    ("From - ", ""),
    ("From ", ""),
    ("From Ana Ruiz", "Message-ID: <1@school.example>\n"),
]
FROM_LINES = ["From the hills", "From home", "From midnight to 4:30 in 2020", "From here Mon to Fri at 9:00"]
NEXT_LINES = ["and back", "Monday: nothing", "From: the sea\nTo: the shore"]


def check_separators():
    poems = [f"i waited\nand waited{gap}{line}\n{below}" for gap in ("\n", "\n\n") for line in FROM_LINES for below in NEXT_LINES]
    for separator, headers in SEPARATORS:
        mbox = b"".join(message(number, poem.encode(), headers, separator) for number, poem in enumerate(poems))
        for line_end in (b"\n", b"\r\n"):
            assert printed(mbox.replace(b"\n", line_end)) == poems, (separator, line_end)


# Each label, the character set that's really sent under it, and a word that needs it.
CHARSETS = [
    ("utf-8", "utf-8", "café"),
    ("us-ascii", "utf-8", "café"),
    ("us-ascii", "cp1252", "café"),
    ("windows-1251", "cp1251", "дождь"),
    ("ISO-8859-1", "cp1252", "cœur"),
    ("ISO8859-1", "cp1252", "cœur"),
    ("latin-1", "cp1252", "café"),
    ("iso-8859-15", "cp1252", "café"),
    ("iso-8859-2", "cp1250", "łódka"),
    ("iso-8859-9", "cp1254", "yağmur"),
    ("tis-620", "cp874", "ฝน"),
]
TRANSFERS = {"8bit": bytes, "base64": base64.encodebytes, "quoted-printable": quopri.encodestring}


def check_encodings():
    poems, mbox = [], b""
    for label, charset, word in CHARSETS:
        poem = f"“{word}” — i don’t know… why\nit ‘falls’ – or = rises"
        for transfer, encode in TRANSFERS.items():
            for spelling in (transfer, transfer.upper(), f"{transfer} ", f"{transfer} (by hand)"):
                headers = f"Content-Type: text/plain; charset={label}\nContent-Transfer-Encoding: {spelling}\n"
                mbox += message(len(poems), encode(poem.encode(charset)), headers)
                poems.append(poem)
    assert printed(mbox) == poems


check_separators()
check_encodings()
