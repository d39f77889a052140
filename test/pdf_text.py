"""Reads where the words are in a PDF that Chromium has printed. It knows no other kind."""
import collections
import re
import zlib

# `down` is the baseline's distance from the top of its sheet, in points.
Words = collections.namedtuple("Words", "sheet down text")


def stream_of(body):
    return zlib.decompress(body.split(b"stream\n", 1)[1]).decode("latin-1")


def letters_of(font, objects):
    """Maps a font's glyphs to their text."""
    table = stream_of(objects[re.search(rb"/ToUnicode (\d+)", font)[1]]).split("endcodespacerange")[1]
    letters = {}
    for first, last, text in re.findall(r"(?m)^<(\w+)> (?:<(\w+)> )?<(\w+)>$", table):
        text = bytes.fromhex(text).decode("utf-16-be")
        for step in range(int(last or first, 16) - int(first, 16) + 1):
            letters[int(first, 16) + step] = text[:-1] + chr(ord(text[-1]) + step)
    return letters


def read_sheet(number, page, objects):
    height = float(re.search(rb"/MediaBox \[0 0 \S+ (\S+)\]", page)[1])
    content = stream_of(objects[re.search(rb"/Contents (\d+)", page)[1]])
    stack, found = [(1.0, 0.0)], []  # Each is a vertical scale and an offset.
    for *operands, operator in filter(None, map(str.split, content.splitlines())):
        scale, offset = stack[-1]
        if operator == "q":
            stack.append(stack[-1])
        elif operator == "Q":
            stack.pop()
        elif operator == "cm":
            stack[-1] = (scale * float(operands[3]), offset + scale * float(operands[5]))
        elif operator == "Tf":
            letters = letters_of(objects[operands[0][2:].encode()], objects)
        elif operator == "Tm":
            found.append(Words(number, height - offset - scale * float(operands[5]), ""))
        elif operator == "Tj":
            text = "".join(letters[int(glyph, 16)] for glyph in re.findall(r"\w{4}", operands[-1]))
            found[-1] = found[-1]._replace(text=found[-1].text + text)
    return found


def read_pdf(data):
    """Gives each run of words, in the order that they were drawn."""
    objects = dict(re.findall(rb"(?s)(\d+) 0 obj\n(.*?)\nendobj", data))
    pages = [body for body in objects.values() if body.startswith(b"<</Type /Page\n")]
    return [words for at, page in enumerate(pages) for words in read_sheet(at + 1, page, objects)]
