#!/usr/bin/env python3
# Checks that all that's on the built program's pages can be read: it's inside the margins, in
# legible type, and clear of everything else.
from itertools import combinations, product

from drawing import Box, draw
from program import SEEDS, SIZES, recipe

MARGIN = 45
SMALLEST_TYPE = 10

# Out of 2,000 seeds at every size, these have the longest keys, and the longest kinds of answer.
EXTREMES = [(1254, 6, 3), (1258, 6, 3), (1321, 6, 3), (157, 6, 3), (50, 6, 3), (130, 6, 4)]


def check(page):
    printable = Box(MARGIN, MARGIN, page.box.right - MARGIN, page.box.bottom - MARGIN)
    for thing in page.labels + page.panels + page.pictures + page.bubbles:
        assert printable.contains(thing.box), f"{thing} is outside the margins"

    for label in page.labels:
        assert label.size >= SMALLEST_TYPE, f"{label} is too small to read"

    for one, other in [
        *combinations(page.labels, 2),
        *combinations(page.pictures, 2),
        *combinations(page.bubbles + page.panels, 2),
        *product(page.bubbles, page.pictures),
    ]:
        assert not one.box.overlaps(other.box), f"{one} runs into {other}"

    # Words are wholly inside a bubble or a panel, or wholly outside. Only a name tag is on a picture.
    for label, frame in product(page.labels, page.bubbles + page.panels):
        if label.box.overlaps(frame.box):
            assert frame.box.contains(label.box), f"{label} crosses the edge of {frame}"

    for label, picture in product(page.labels, page.pictures):
        if label.box.overlaps(picture.box):
            assert label.color == "#fff" and " " not in label.words, f"{label} is on a picture"

    for label in page.labels:
        if label.color == "#fff":
            assert any(panel.box.contains(label.box) for panel in page.panels), f"{label} is unseen"


if __name__ == "__main__":
    for case in [(seed, *size) for seed in SEEDS for size in SIZES] + EXTREMES:
        for page in draw(*recipe(*case)):
            try:
                check(page)
            except AssertionError as error:
                raise SystemExit(f"case {case}: {error}")
