#!/usr/bin/env python3
"""Looks at pictures of the grid in light and dark contrast themes.

The page tests can't, since they have no forced colors.
"""
import base64
import itertools
import statistics
import struct
import zlib

from chromium import open_site

SHIFT = 8

# Where the sample has each kind of mark. The extra credit is typed in.
KINDS = {
    "blank": (6, 4), "score": (4, 3), "missing": (7, 12), "excused": (4, 1), "late": (5, 6),
    "dropped": (4, 2), "dropped missing": (1, 8), "dropped late": (1, 1), "extra credit": (8, 0),
}


def box_of(tab, selector):
    return tab.run(f"document.querySelector('{selector}').getBoundingClientRect().toJSON()")


def cell(line, column):
    return f"#cell-{line}-{column}"


def click(tab, selector, modifiers=0):
    box = box_of(tab, selector)
    at = {"x": box["x"] + box["width"] / 2, "y": box["y"] + box["height"] / 2}
    for step in "mousePressed", "mouseReleased":
        tab.call("Input.dispatchMouseEvent", type=step, button="left", clickCount=1,
                 modifiers=modifiers, **at)
    tab.wait_for(f"{selector}.current")


def picture(tab, box):
    """Each row of pixels in the box, as luminances from 0 to 1."""
    clip = {side: box[side] for side in ("x", "y", "width", "height")}
    png = base64.b64decode(tab.call("Page.captureScreenshot", clip={**clip, "scale": 1})["data"])
    width, _, _, color_type = struct.unpack(">IIBB", png[16:26])
    size = {2: 3, 6: 4}[color_type]
    packed, at = b"", 8
    while at < len(png):
        length, kind = struct.unpack(">I4s", png[at:at + 8])
        packed += png[at + 8:at + 8 + length] if kind == b"IDAT" else b""
        at += length + 12

    data, rows, above = zlib.decompress(packed), [], bytes(size * (width + 1))
    for start in range(0, len(data), size * width + 1):
        row = bytearray(size) + data[start + 1:start + 1 + size * width]
        for at in range(size, len(row)):
            left, up, corner = row[at - size], above[at], above[at - size]
            nearest = min(left, up, corner, key=lambda it: abs(left + up - corner - it))
            row[at] = (row[at] + [0, left, up, (left + up) // 2, nearest][data[start]]) % 256
        rows.append([luminance(*row[at:at + 3]) for at in range(size, len(row), size)])
        above = row
    return rows


def luminance(red, green, blue):
    return 0.2126 * (red / 255) ** 2.2 + 0.7152 * (green / 255) ** 2.2 + 0.0722 * (blue / 255) ** 2.2


def contrast(one, other):
    return (max(one, other) + 0.05) / (min(one, other) + 0.05)


def look_different(one, other):
    """A tenth of the pixels differ by the contrast that WCAG asks of a control's state."""
    pairs = list(zip(sum(one, []), sum(other, [])))
    return sum(contrast(*it) >= 3 for it in pairs) >= len(pairs) / 10


def check_a_block(tab):
    """Theo Brandt's Genetics to Isla Donnelly's Evolution, and the cells round them."""
    around = [(line, column) for line in range(2, 8) for column in range(1, 6)]
    click(tab, cell(0, 0))
    before = {it: picture(tab, box_of(tab, cell(*it))) for it in around}
    click(tab, cell(3, 2))
    click(tab, cell(6, 4), SHIFT)
    after = {it: picture(tab, box_of(tab, cell(*it))) for it in around}
    changed = [it for it in around if look_different(before[it], after[it])]
    assert changed == [(line, column) for line in range(3, 7) for column in range(2, 5)], changed


def text_boxes(tab, selector):
    return tab.run(f"""[...document.querySelectorAll('{selector} :is(.points, .tag)')].map(it => {{
        const text = document.createRange()
        text.selectNodeContents(it)
        return text.getBoundingClientRect().toJSON()
    }})""")


def check_legible(tab, kind, selector):
    boxes = text_boxes(tab, selector)
    assert len(boxes) == {"blank": 0, "late": 2, "dropped late": 2}.get(kind, 1), kind
    for at, box in enumerate(boxes):
        rows = picture(tab, box)
        paper = statistics.mode(sum(rows, []))
        assert max(contrast(it, paper) for it in sum(rows, [])) >= 4.5, f"{kind} is too faint"
        if "dropped" in kind and at == 0:
            is_struck = any(all(contrast(it, paper) >= 3 for it in row[1:-1]) for row in rows)
            assert is_struck, f"{kind} isn't struck through"


def check_every_kind(tab):
    for kind, (line, column) in KINDS.items():
        it, below = cell(line, column), cell(line + 1, column)
        looks = {}
        for state, anchor, cursor in [
            ("unselected", below, below),
            ("selected", it, below),
            ("current", it, it),
            ("current in a block", below, it),
        ]:
            click(tab, anchor)
            click(tab, cursor, SHIFT)
            looks[state] = picture(tab, box_of(tab, it))
            check_legible(tab, kind, it)
        for one, other in itertools.combinations(looks, 2):
            if one != "current":
                assert look_different(looks[one], looks[other]), f"{kind}: {one} is like {other}"


def enter_extra_credit(tab):
    click(tab, cell(*KINDS["extra credit"]))
    tab.call("Input.dispatchKeyEvent", type="keyDown", key="9", text="9")
    tab.call("Input.dispatchKeyEvent", type="keyDown", key="Enter")
    tab.wait_for(".extra")


def check_extra_credit(tab):
    """Both cells have a 9."""
    click(tab, cell(0, 0))
    looks = []
    for kind in "extra credit", "score":
        [box] = text_boxes(tab, cell(*KINDS[kind]))
        looks.append(picture(tab, {"x": box["x"] - 6, "y": box["y"] - 3, "width": 20, "height": 22}))
    assert look_different(*looks), "extra credit is like any other score"


def main():
    with open_site() as tab:
        tab.call("Emulation.setDeviceMetricsOverride", width=1920, height=950, deviceScaleFactor=1,
                 mobile=False)
        tab.run("document.querySelector('.sheet').scrollTo(0, 0)")
        enter_extra_credit(tab)
        for scheme in "light", "dark":
            tab.call("Emulation.setEmulatedMedia", features=[
                {"name": "forced-colors", "value": "active"},
                {"name": "prefers-color-scheme", "value": scheme},
            ])
            check_every_kind(tab)
            check_extra_credit(tab)
            check_a_block(tab)


main()
