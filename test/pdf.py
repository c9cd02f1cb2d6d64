"""Reads the text of a PDF that Chromium wrote. It knows just enough of the format for that."""
import re
import zlib


def page_texts(pdf):
    """Each page's text, in the order that it's drawn, and with no spaces."""
    objects = {number: body for number, body in re.findall(rb"\n(\d+) 0 obj\n(.*?)\nendobj", pdf, re.S)}

    def linked(body, key):
        return objects[re.search(key + rb" (\d+) 0 R", body)[1]]

    def stream(body):
        head, _, data = body.partition(b" stream\n")
        return (zlib.decompressobj().decompress(data) if b"/FlateDecode" in head else data).decode("latin-1")

    def text_of(page):
        fonts = {name.decode(): letters_in(stream(linked(objects[number], b"/ToUnicode")))
                 for name, number in re.findall(rb"/(F\d+) (\d+) 0 R", page)}
        text = ""
        for font, glyphs in re.findall(r"/(F\d+) [\d.]+ Tf|<([0-9A-F]+)> Tj", stream(linked(page, b"/Contents"))):
            if font:
                letters = fonts[font]
            text += "".join(letters[int(glyph, 16)] for glyph in re.findall("....", glyphs))
        return "".join(text.split())

    return [text_of(body) for body in objects.values() if body.startswith(b"<</Type /Page\n")]


def letters_in(table):
    """The text of each glyph, from a font's table of single glyphs and ranges."""
    letters = {}
    for first, last, code in re.findall(r"^<(\w+)> (?:<(\w+)> )?<(\w+)>$", table.partition("endcodespacerange")[2], re.M):
        for step in range(int(last or first, 16) - int(first, 16) + 1):
            letters[int(first, 16) + step] = (int(code, 16) + step).to_bytes(len(code) // 2, "big").decode("utf-16-be")
    return letters
