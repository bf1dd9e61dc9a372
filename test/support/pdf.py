"""Reads the text of a PDF that Chromium has printed."""
import re, zlib


def pages_of(pdf):
    """The text of each page, in lower case and without spaces. It reads only what Chromium writes."""
    objects = dict(re.findall(rb"\n(\d+) 0 obj\n(.*?)\nendobj", pdf, re.S))

    def stream(owner, key):
        body = objects[re.search(key + rb" (\d+) 0 R", owner)[1]]
        return zlib.decompress(body.split(b"stream\n", 1)[1]).decode("latin-1")

    def letters_of(font):
        table, letters = stream(font, b"/ToUnicode").split("endcodespacerange")[1], {}
        for first, last, text in re.findall(r"^<(\w+)> (?:<(\w+)> )?<(\w+)>$", table, re.M):
            for i in range(int(last or first, 16) - int(first, 16) + 1):
                code = f"{int(first, 16) + i:0{len(first)}X}"
                letters[code] = (int(text, 16) + i).to_bytes(len(text) // 2, "big").decode("utf-16-be")
        return letters

    def text_of(page):
        fonts = {name.decode(): letters_of(objects[n]) for name, n in re.findall(rb"/(F\d+) (\d+) 0 R", page)}
        text = ""
        for name, codes in re.findall(r"/(F\d+) [\d.]+ Tf|<([0-9A-F]+)> Tj", stream(page, b"/Contents")):
            if name:
                letters = fonts[name]
            width = len(next(iter(letters)))
            text += "".join(letters.get(codes[i : i + width], "?") for i in range(0, len(codes), width))
        return squeezed(text)

    return [text_of(body) for body in objects.values() if re.match(rb"<</Type /Page\b", body)]


def squeezed(text):
    return "".join(text.lower().split())
