#!/usr/bin/env python3
# Checks that on the built program's pages, each bubble and each face goes with the right suspect,
# and that the picture on the puzzle's page doesn't depend on the answer.
import math
import re
import xml.etree.ElementTree as ElementTree
from collections import namedtuple

from drawing import make_case
from program import SEEDS, recipe

# How far the tip of a bubble's tail may be from its speaker's portrait.
TAIL_GAP = 12

Suspect = namedtuple("Suspect", "portrait color speech")


def only(items):
    found = list(items)
    assert len(found) == 1, f"expected just one, but found {found}"
    return found[0]


def words_in(page, box):
    return " ".join(label.words for label in page.labels if box.contains(label.box))


def distance(point, portrait):
    box = portrait.box
    center = (box.left + box.right) / 2, (box.top + box.bottom) / 2
    return math.dist(point, center) - (box.right - box.left) / 2


def face(portrait):
    return [ElementTree.tostring(part).strip() for part in portrait.element]


# Leaves out the pupils, the brows and the mouth, which change when someone is caught.
def likeness(portrait):
    parts = []
    for part in portrait.element:
        if part.get("stroke-width") == "1.6":
            _nose, _brows, _mouth, *glasses = part
            parts += glasses
        elif not part.get("transform") and part.get("class") != "frosting":
            parts.append(part)

    return [ElementTree.tostring(part).strip() for part in parts]


def is_caught(portrait):
    return any(part.get("class") == "frosting" for part in portrait.element)


# Follows each bubble's tail to a portrait, and reads the name tag on that.
def read_lineup(page):
    lineup = {}
    for bubble in page.bubbles:
        portrait = only(each for each in page.pictures if distance(bubble.tip, each) <= TAIL_GAP)
        tag = only(panel for panel in page.panels if panel.box.overlaps(portrait.box))
        assert bubble.color == tag.color == portrait.element[-1].get("stroke"), "colors differ"
        assert not is_caught(portrait), "the puzzle's page shows who was caught"
        lineup[words_in(page, tag.box)] = Suspect(portrait, tag.color, words_in(page, bubble.box))

    assert len(lineup) == len(page.bubbles) == len(page.pictures) - 1, "one picture is the cake's"
    return lineup


def culprit_in(text):
    return text.splitlines()[-1].split()[0]


def check_key_page(page, lineup, text):
    for name, suspect in lineup.items():
        label = only(each for each in page.labels if each.words == name)
        beside = label.box._replace(top=label.box.top - 1, bottom=label.box.bottom + 1, right=math.inf)
        assert words_in(page, beside) == f"{name} “{suspect.speech}”", f"{name} is misquoted"
        assert label.color == suspect.color, f"{name} has another color in the key"

    answer = only(page.panels).box
    culprit = culprit_in(text)
    assert words_in(page, answer) == text.splitlines()[-1], "the box doesn't have the answer"
    caught = only(filter(is_caught, page.pictures))
    assert answer.contains(caught.box), "the culprit isn't by the answer"
    assert likeness(caught) == likeness(lineup[culprit].portrait), "the wrong face is caught"

    # A section has the faces of those whom its heading names, just as on the puzzle's page.
    headings = [each for each in page.labels if each.words.startswith(("Ruling out", "That leaves"))]
    tops = [heading.box.top - heading.size / 2 for heading in headings] + [answer.top]
    for heading, top, bottom in zip(headings, tops, tops[1:]):
        section = words_in(page, page.box._replace(top=top, bottom=bottom))
        names = [word for word in re.findall(r"\w+", section.split(".")[0]) if word in lineup]
        faces = [face(each) for each in page.pictures if top <= each.box.top < bottom]
        assert faces == [face(lineup[name].portrait) for name in names], f"wrong faces by {heading}"

    assert len(page.pictures) == len(lineup) + 1, "the key has each face once, and the culprit's twice"


def check(case):
    lineup = read_lineup(case.puzzle_page)
    said = {name: suspect.speech for name, suspect in lineup.items()}
    assert said == case.speeches, "wrong speaker"
    check_key_page(case.key_page, lineup, case.key_text)


# All that's drawn on the puzzle's page, apart from words and the size of their bubbles.
def scenery(page):
    pictures = [ElementTree.tostring(picture.element) for picture in page.pictures]
    styles = {(label.size, label.color) for label in page.labels}
    return pictures, page.panels, [(bubble.tip, bubble.color) for bubble in page.bubbles], styles


# Returns whether the seed's puzzles have different culprits.
def check_seed(seed, suspects):
    sceneries, culprits = [], set()
    for liars in range(1, suspects):
        case = make_case(*recipe(seed, suspects, liars))
        check(case)
        sceneries.append(scenery(case.puzzle_page))
        culprits.add(culprit_in(case.key_text))

    # Another count of liars makes another puzzle for the same people, who have to look the same.
    assert all(each == sceneries[0] for each in sceneries), "the picture depends on the puzzle"
    return len(culprits) > 1


if __name__ == "__main__":
    for suspects in range(3, 7):
        changes_culprit = []
        for seed in SEEDS:
            try:
                changes_culprit.append(check_seed(seed, suspects))
            except AssertionError as error:
                raise SystemExit(f"seed {seed} with {suspects} suspects: {error}")

        assert any(changes_culprit), "no two pages that were compared have different culprits"
