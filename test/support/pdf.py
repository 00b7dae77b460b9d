"""Reads the text of a PDF that Chromium has made. It knows only as much of the format as that uses."""
import re
import zlib


def stream_of(body):
    return zlib.decompress(body.split(b"stream\n", 1)[1]).decode("latin-1")


def letters_of(font, objects):
    """What each of a font's glyphs stands for."""
    table = stream_of(objects[re.search(rb"/ToUnicode (\d+)", font)[1]])
    letters = {}
    for glyph, text in re.findall(r"^<(\w+)> <(\w+)>$", table.split("endcodespacerange")[1], re.M):
        letters[int(glyph, 16)] = bytes.fromhex(text).decode("utf-16-be")
    for first, last, code in re.findall(r"^<(\w+)> <(\w+)> <(\w+)>$", table, re.M):
        for glyph in range(int(first, 16), int(last, 16) + 1):
            letters[glyph] = chr(int(code, 16) + glyph - int(first, 16))
    return letters


def page_texts(pdf):
    """Each page's text in the order that it's drawn, with all its spaces left out."""
    objects = dict(re.findall(rb"(\d+) 0 obj\n(.*?)\nendobj", pdf, re.S))
    texts = []
    for page in objects.values():
        if not page.startswith(b"<</Type /Page\n"):
            continue
        fonts = {name.decode(): letters_of(objects[number], objects)
                 for name, number in re.findall(rb"/(F\d+) (\d+) 0 R", page)}
        text = ""
        content = stream_of(objects[re.search(rb"/Contents (\d+)", page)[1]])
        for font, glyphs in re.findall(r"/(F\d+) [\d.]+ Tf|<(\w+)> Tj", content):
            if font:
                letters = fonts[font]
            text += "".join(letters[int(glyph, 16)] for glyph in re.findall("....", glyphs))
        texts.append("".join(text.split()))
    return texts
