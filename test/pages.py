#!/usr/bin/env python3
# Checks that the built program's pages are well-formed SVG, and that they say the same as its plain
# text, which src/plain_text.tests solves and checks.
import xml.etree.ElementTree as ElementTree

from program import LARGEST_SEED, recipe, run


def without_quotes(text):
    return " ".join(text.replace("“", "").replace("”", "").split())


def words_on(path):
    labels = ElementTree.parse(path).iter("{http://www.w3.org/2000/svg}text")
    return without_quotes(" ".join(label.text for label in labels))


def expect_in_order(lines, page):
    at = 0
    for line in filter(None, map(without_quotes, lines)):
        at = page.find(line, at)
        assert at >= 0, f"{line!r} is missing from {page!r}"
        at += len(line)


def check(seed, suspects, liars):
    options = recipe(seed, suspects, liars)
    puzzle_page, key_page = map(words_on, run(*options).stdout.splitlines())
    puzzle_text, key_text = run(*options, "--text").stdout.split("\f")

    # The pages put a speaker's name beside their words, with no colon.
    puzzle_lines = puzzle_text.replace(": “", " “").splitlines()[1:]
    key_lines = key_text.strip().splitlines()[1:]
    speeches = [line for line in puzzle_lines if line.endswith(".”")]
    assert len(speeches) == suspects

    expect_in_order([f"CASE {seed}-{suspects}-{liars}"] + puzzle_lines, puzzle_page)
    expect_in_order([f"CASE {seed}-{suspects}-{liars}"] + speeches + key_lines, key_page)
    assert "Suppose" not in puzzle_page and "That leaves" not in puzzle_page


for suspects in range(3, 7):
    for liars in range(1, suspects):
        for seed in [0, 1, 2, 3, LARGEST_SEED]:
            check(seed, suspects, liars)
