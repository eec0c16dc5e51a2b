#!/usr/bin/env python3
"""Prints the built site's reports to PDF in Chromium, and reads back what's on each page.

The page tests can't, since their printouts aren't split into sheets.
"""
import base64
import functools
import json
import os
import re
import zlib

from chromium import open_site

LETTER = {"paperWidth": 8.5, "paperHeight": 11}
A4 = {"paperWidth": 8.27, "paperHeight": 11.69}
DOTS_A_PIXEL = 300 / 96


def count_missing_as(tab, percent, categories):
    tab.wait_for("#sheet")
    tab.run("""[...document.querySelectorAll('header button')]
        .find(it => it.textContent.includes('Weights and drops')).click()""")
    tab.wait_for("dialog form")
    for number in categories:
        label = f"Missing counts as in category {number}"
        tab.run(f"document.querySelector('[aria-label=\"{label}\"]').select()")
        tab.call("Input.insertText", text=str(percent))
    tab.run("document.querySelector('dialog form').requestSubmit()")
    tab.wait_for(".band small", len(categories))


def preview_everyone(tab, students):
    """Returns the names in the grid."""
    tab.wait_for("#sheet tbody tr", students)
    names = tab.run("[...document.querySelectorAll('#sheet tbody th')].map(it => it.title)")
    tab.run("document.querySelector('aside > button').click()")
    tab.wait_for(".preview select")
    tab.run("""{
        const choice = document.querySelector('.preview select')
        choice.value = 'everyone'
        choice.dispatchEvent(new Event('change', { bubbles: true }))
    }""")
    tab.wait_for(".report", students)
    return names


def print_pages(tab, paper):
    """The text on each page, without its spaces. This reads only the PDF that Chromium writes."""
    reply = tab.call("Page.printToPDF", printBackground=True, generateTaggedPDF=False, **paper)
    pdf = base64.b64decode(reply["data"])
    assert set(re.findall(rb"/ca (\S+)", pdf)) == {b"1"}, "something is faded"
    objects = dict(re.findall(rb"(\d+) 0 obj\n(.*?)\nendobj", pdf, re.S))

    def stream(number):
        return zlib.decompress(objects[number].split(b"stream\n", 1)[1]).decode("latin-1")

    @functools.cache
    def letters_of(font):
        table = stream(re.search(rb"/ToUnicode (\d+)", objects[font])[1])
        letters = {}
        for line in table.split("endcodespacerange")[1].splitlines():
            if row := re.findall(r"<(\w+)>", line):
                text = bytes.fromhex(row[-1]).decode("utf-16-be")
                for step, glyph in enumerate(range(int(row[0], 16), int(row[-2], 16) + 1)):
                    letters[glyph] = text[:-1] + chr(ord(text[-1]) + step)
        return letters

    def text_of(page):
        fonts = dict(re.findall(rb"/(F\d+) (\d+) 0 R", page))
        drawing = stream(re.search(rb"/Contents (\d+)", page)[1])
        assert f"\n{DOTS_A_PIXEL} 0 0 {DOTS_A_PIXEL} " in drawing, "the page was shrunk to fit"
        text = ""
        steps = r"(\S+ \S+ \S+) rg|/(F\d+) \S+ Tf|<(\w+)> Tj|(\S+) (\S+) re\nf"
        for color, font, glyphs, width, height in re.findall(steps, drawing):
            if color:
                ink = color
            elif font:
                letters = letters_of(fonts[font.encode()])
            elif glyphs:
                assert ink == "0 0 0", f"some text isn't black, but {ink}"
                text += "".join(letters[int(it, 16)] for it in re.findall("....", glyphs))
            elif min(float(width), float(height)) > 5:
                assert ink == "1 1 1", f"a background isn't white, but {ink}"
        return squeezed(text.replace("ﬁ", "fi").replace("ﬂ", "fl"))

    return [text_of(it) for it in objects.values() if it.startswith(b"<</Type /Page\n")]


def squeezed(text):
    return "".join(text.split())


def found_in(page, texts):
    return [it for it in texts if squeezed(it) in page]


def check_the_sample(tab):
    names = preview_everyone(tab, 20)
    for paper in LETTER, A4:
        pages = print_pages(tab, paper)
        assert [found_in(page, names) for page in pages] == [[name] for name in names], pages
        extras = ["Class average", "Print", "Close", "Add a comment", "Everyone", "20 reports"]
        assert not found_in("".join(pages), extras)
        for page, texts in [
            (pages[7], ["75.2% C", "Fruit flies 88.7% B+", "zero: 82%", "late: 63%"]),
            (pages[16], ["Genetics 65.4% D", "Field notes 63.3% D", "Both together 69.3% D+"]),
        ]:
            assert found_in(page, texts) == texts, page


def check_the_sample_with_half_marks(tab, categories):
    tab.call("Page.navigate", url=tab.run("location.href"))
    tab.wait_for(".report", 0)
    count_missing_as(tab, 50, categories)
    names = preview_everyone(tab, 20)
    for paper in LETTER, A4:
        pages = print_pages(tab, paper)
        assert [found_in(page, names) for page in pages] == [[name] for name in names], pages
        texts = ["82.7% B-", "65 of 100 points", "counts as 30.", "Fruit flies 88.7% B+"]
        assert found_in(pages[7], texts + ["zero"]) == texts, pages[7]


def check_long_reports(tab, count):
    works = [{"id": 100 + at, "name": f"Work {at:03}", "possible": 20} for at in range(100)]
    categories = [
        {"id": 1 + at, "name": f"Part {at}", "weight": 25, "drops": 3, "assignments": works[at::4]}
        for at in range(4)
    ]
    marks = [[it["id"], "missing"] for it in works[:30]]
    marks += [[it["id"], {"scored": 17}] for it in works[30:95]]
    students = [{"id": 200 + at, "name": f"Student {at:03}", "marks": marks} for at in range(count)]
    book = dict(id=2, name="Big", categories=categories, students=students, next_id=200 + count)
    tab.run(f"localStorage.gradebook = '{json.dumps({'books': [book], 'next_id': 3})}'")
    tab.call("Page.navigate", url=tab.run("location.href"))

    names = preview_everyone(tab, count)
    reports = {}
    for page in print_pages(tab, LETTER):
        [name] = found_in(page, names)
        reports[name] = reports.get(name, "") + page
    assert list(reports) == names
    scores = ["0"] * 30 + ["17"] * 65 + ["–"] * 5
    texts = [f"{it['name']} {score} 20" for it, score in zip(works, scores)]
    texts += ["All 30 together", "late or excused.", "scaled to make 100%."]
    for report in reports.values():
        assert found_in(report, texts) == texts, report


def main():
    with open_site() as tab:
        dark = {"name": "prefers-color-scheme", "value": "dark"}
        tab.call("Emulation.setEmulatedMedia", features=[dark])
        check_the_sample(tab)
        check_the_sample_with_half_marks(tab, categories=[3])
        check_the_sample_with_half_marks(tab, categories=[1, 2, 3, 4])
        check_long_reports(tab, int(os.environ.get("STUDENTS", 5)))


main()
