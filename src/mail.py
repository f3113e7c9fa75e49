"""The Python side of mail.stet."""
import codecs
import email
import email.policy
import email.utils
import mailbox
import re
from datetime import timezone
from html.parser import HTMLParser
from pathlib import Path

from stet import Mailbox, Message, Plain, Tag, Token

DATED_SEPARATOR = re.compile(rb"From \S+ +(Mon|Tue|Wed|Thu|Fri|Sat|Sun),? .*\d:\d\d.* \d{4}|From \S+@.*\d{4}")
BARE_SEPARATOR = re.compile(rb"From +(-|MAILER-DAEMON|\S+@\S+)?\s*$")
HEADER = re.compile(rb"[!-9;-~]+:")
HEADER_BLOCK = re.compile(rb"([!-9;-~]+:.*\n([ \t].*\n)*)*")
DELIVERY_HEADER = re.compile(rb"^(Message-ID|Received|Return-Path):.*[@;<]", re.MULTILINE | re.IGNORECASE)
SENDER_HEADER = re.compile(rb"^From:.*@", re.MULTILINE | re.IGNORECASE)
ESCAPED_FROM = re.compile(rb"^>(>*From )", re.MULTILINE)

# Mail programs name a standard character set when they mean Windows's, which has more in it.
SUPERSETS = {
    "iso-8859-1": "cp1252",
    "latin1": "cp1252",
    "gb2312": "gb18030",
    "shift_jis": "cp932",
    "euc-kr": "cp949",
    "ks_c_5601-1987": "cp949",
}

# Where the other older character sets have control codes, Windows's have punctuation.
WINDOWS_MARKS = {code: bytes([code]).decode("cp1252", "replace") for code in range(0x80, 0xA0)}


def messages(path):
    path = Path(path)
    return Mailbox([decode_message(raw) for raw in raw_messages(path)], is_loose=path.is_dir() and not is_maildir(path))


def is_maildir(path):
    return (path / "cur").is_dir() and (path / "new").is_dir()


def raw_messages(path):
    if is_maildir(path):
        folder = mailbox.Maildir(path, create=False)
        return [folder.get_bytes(key) for key in sorted(folder.keys()) if not key.startswith(".")]
    if path.is_dir():
        files = sorted(file for file in path.iterdir() if file.suffix.lower() == ".eml")
        return [file.read_bytes() for file in files if not file.name.startswith(".")]

    contents = path.read_bytes()
    if not contents or contents.startswith(b"From "):
        return split_mbox(path, contents)
    if HEADER.match(contents.removeprefix(codecs.BOM_UTF8)):
        return [contents]
    raise ValueError("it's neither an mbox file nor a message")


def split_mbox(path, contents):
    """mailbox starts a message at any line that begins with "From ", even a poem's, so those are joined again."""
    box = mailbox.mbox(path, create=False)
    found, end = [], 0
    for key in box.keys():
        start = contents.index(b"From ", end)
        piece = box.get_bytes(key, from_=True)
        first_line, _, rest = piece.partition(b"\n")
        if not found or starts_message(first_line, rest):
            found.append(rest)
        else:
            found[-1] += contents[end:start] + piece
        end = start + len(piece)
    box.close()
    return [ESCAPED_FROM.sub(rb"\1", raw) for raw in found]


def starts_message(first_line, rest):
    """The less a line looks like a separator, the more the lines below it have to look like mail."""
    headers = HEADER_BLOCK.match(rest)[0]
    if DATED_SEPARATOR.match(first_line):
        return HEADER.match(rest)
    return DELIVERY_HEADER.search(headers) or (BARE_SEPARATOR.match(first_line) and SENDER_HEADER.search(headers))


def decode_message(raw):
    """One damaged message mustn't stop the rest, so this returns what was read before the damage."""
    fields = {}
    try:
        message = email.message_from_bytes(raw.removeprefix(codecs.BOM_UTF8), policy=email.policy.default)
        fields.update(read_headers(message))
        fields.update(read_body(message))
    except Exception as error:
        fields["damage"] = valid(f"{type(error).__name__}: {error}")
    return Message(**fields)


def valid(text):
    """The email package holds a header's undeclared bytes as surrogates, which aren't valid text."""
    return decode_text(text.encode("utf-8", "surrogateescape"), None)[0]


def decode_words(header):
    return valid(str(email.policy.default.header_factory("subject", header)))


def addresses(header):
    """Unlike the policy's own parser, getaddresses doesn't raise on a malformed header."""
    return [(decode_words(name), address) for name, address in email.utils.getaddresses([header]) if "@" in address]


def read_headers(message):
    headers = {}
    for name, value in message.raw_items():
        headers.setdefault(name.lower(), valid(re.sub(r"[\r\n]", "", value)))

    fields = dict(
        recipient_names=[name for name, _ in addresses(headers.get("to", ""))],
        subject=decode_words(headers.get("subject", "")),
        sent=parse_date(headers.get("date", "")),
        received=parse_date(headers.get("received", "").rpartition(";")[2]),
        is_reply="in-reply-to" in headers,
    )
    for name, address in addresses(headers.get("from", ""))[:1]:
        fields.update(name=name, address=address)
    return fields


def parse_date(text):
    try:
        date = email.utils.parsedate_to_datetime(text)
        return date.replace(tzinfo=date.tzinfo or timezone.utc).astimezone(timezone.utc)
    except (ValueError, OverflowError):
        return None


def leaves(part):
    if part.get_content_maintype() == "multipart" and part.is_multipart():
        for inner in part.get_payload():
            yield from leaves(inner)
    else:
        yield part


def read_body(message):
    """A version comes in several parts when there's a picture in the middle of it. Each starts a line."""
    plains, formatted, attachments, any_guessed = [], [], [], False
    for part in leaves(message):
        kind = part.get_content_type()
        if kind not in ("text/plain", "text/html") or part.is_attachment():
            attachments.append(valid(part.get_filename() or kind))
            continue

        text, is_guessed = decode_text(payload(part), part.get_content_charset())
        any_guessed |= is_guessed
        if kind == "text/html":
            formatted += tokenize(f"<div></div>{text}" if formatted else text)
        else:
            plains.append((part, text))

    fields = dict(formatted=formatted, attachments=attachments, is_charset_guessed=any_guessed)
    if plains:
        first = plains[0][0]
        fields["plain"] = Plain(
            "\n".join(text for _, text in plains),
            is_flowed=str(first.get_param("format")).lower() == "flowed",
            deletes_space=str(first.get_param("delsp")).lower() == "yes",
        )
    defects = [type(defect).__name__ for part in message.walk() for defect in part.defects]
    broken = [name for name in defects if "Boundary" in name or "Base64" in name]
    if broken:
        fields["damage"] = f"part of it may be missing ({broken[0]})"
    return fields


def payload(part):
    """get_payload only knows an encoding's name if there's no space or comment beside it."""
    transfer = part["content-transfer-encoding"]
    if transfer is not None:
        part.replace_header("content-transfer-encoding", transfer.cte)
    return part.get_payload(decode=True)


def decode_text(data, charset):
    """Returns the text, and whether its character set had to be guessed."""
    for encoding in filter(None, (SUPERSETS.get(charset, charset), "utf-8")):
        try:
            text = data.decode(encoding)
            text.encode("utf-8")  # Some encodings can produce a lone surrogate.
            repaired = text if codecs.lookup(encoding).name.startswith("utf") else text.translate(WINDOWS_MARKS)
            return repaired, repaired != text
        except (LookupError, ValueError):
            continue
    return data.decode("cp1252", "replace"), True


class Tokenizer(HTMLParser):
    def __init__(self):
        super().__init__()
        self.tokens = []

    def handle_starttag(self, tag, attrs):
        self.tokens.append(Token.open(Tag(tag, {name: value or "" for name, value in attrs})))

    def handle_endtag(self, tag):
        """A browser reads </br> as <br>."""
        self.tokens.append(Token.open(Tag(tag, {})) if tag == "br" else Token.close(tag))

    def handle_startendtag(self, tag, attrs):
        self.handle_starttag(tag, attrs)
        if tag != "br":
            self.handle_endtag(tag)

    def handle_data(self, data):
        self.tokens.append(Token.text(data))


def tokenize(html):
    tokenizer = Tokenizer()
    tokenizer.feed(html)
    tokenizer.close()
    return tokenizer.tokens
