#!/usr/bin/env python3
"""Has Chromium print the built page to PDF, and measures what lands on each sheet of paper.

The page tests can't do this, since they never split a page into sheets.
"""
import re, sys, zlib

sys.dont_write_bytecode = True
from helpers.chromium import open_page

PAPERS = {"A4": (210.0, 297.0), "Letter": (215.9, 279.4)}
MARGIN = 10.0


def pages_of(pdf):
    """The commands that draw each page."""
    pages = []
    for number in re.findall(rb"/Contents (\d+) 0 R", pdf):
        stream = re.search(rb"\n%s 0 obj.*?stream\n(.*)" % number, pdf, re.S)[1]
        pages.append(zlib.decompressobj().decompress(stream).decode("latin-1"))
    return pages


def strokes_in(content):
    """The straight lines that are stroked on a page, in millimeters from its lower left corner."""
    matrices, path, strokes, pen = [(25.4 / 72, 0, 0, 25.4 / 72, 0, 0)], [], [], None
    for *words, operator in filter(None, map(str.split, content.splitlines())):
        a, b, c, d, e, f = matrices[-1]
        if operator == "q":
            matrices.append(matrices[-1])
        elif operator == "Q":
            matrices.pop()
        elif operator == "cm":
            g, h, i, j, k, l = map(float, words[-6:])
            matrices[-1] = (g * a + h * c, g * b + h * d, i * a + j * c, i * b + j * d,
                            k * a + l * c + e, k * b + l * d + f)
        elif operator in ("m", "l", "c"):
            x, y = map(float, words[-2:])
            start, pen = pen, (x * a + y * c + e, x * b + y * d + f)
            if operator == "l":
                path.append((start, pen))
        elif operator in ("S", "f", "f*", "n"):
            strokes += path if operator == "S" else []
            path = []
    return strokes


def check_both_sizes(tab, room):
    for size, page_count in [("Small", 1), ("Large", 2)]:
        tab.click(size)
        tab.wait_for(f"document.querySelectorAll('.sheet svg').length == {page_count}")
        for name, paper in PAPERS.items():
            case = f"{size} on {name}, from {room}"
            pages = pages_of(tab.pdf(paper))
            assert len(pages) == page_count, f"{case}: {len(pages)} pages"
            for page in pages:
                colors = set(re.findall(r"(\S+ \S+ \S+) rg", page))
                assert colors <= {"0 0 0", "1 1 1"}, f"{case}: the film is tinted, by {colors}"
                strokes = strokes_in(page)
                spans = [(round(abs(p[0] - q[0]), 2), round(abs(p[1] - q[1]), 2)) for p, q in strokes]
                assert spans.count((50, 0)) == spans.count((0, 50)) == 1, f"{case}: {spans}"
                for end in (end for stroke in strokes for end in stroke):
                    assert all(MARGIN <= at <= side - MARGIN for at, side in zip(end, paper)), case
    tab.click("Close")


def main():
    with open_page() as tab:
        tab.find_faces(2)
        tab.click("Print this pair")
        check_both_sizes(tab, "the stage")
        tab.click("Make your own")
        tab.click("Print on film")
        check_both_sizes(tab, "the workshop")


if __name__ == "__main__":
    main()
