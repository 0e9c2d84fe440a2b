#!/usr/bin/env python3
# Checks that the built program's pages are well-formed SVG, and that they have just the words of its
# plain text, which src/plain_text.tests solves and checks. Where the words go is whos_who.py's job.
from drawing import SPEECH, SVG, make_case
from program import SEEDS, SIZES, recipe


def expect_words(page, lines):
    words = " ".join(label.words for label in page.labels)
    expected = " ".join(line.strip() for line in lines if line)
    assert words == expected, f"the page says {words!r}, and not {expected!r}"

    # The cake's picture has a question mark.
    in_pictures = [each.text for picture in page.pictures for each in picture.element.iter(f"{SVG}text")]
    assert set(in_pictures) <= {"?"}, f"the pictures say {in_pictures}"


def check(case):
    heading, *lines = filter(None, case.puzzle_text.splitlines())
    title = heading.removesuffix(f" Case {case.number}")
    masthead = f"THE OFFICE CAKE MYSTERY · CASE {case.number}"

    # A speaker's name is beside their words, with no colon. A bubble needs no quotation marks.
    unquoted = [SPEECH.sub(r"\1 \2", line) for line in lines]
    expect_words(case.puzzle_page, [masthead, title, *unquoted])
    assert "Suppose" not in case.puzzle_text and "That leaves" not in case.puzzle_text

    _story, rule, *_ = lines
    speeches = [f"{name} “{said}”" for name, said in case.speeches.items()]
    _heading, *reasoning = case.key_text.strip().splitlines()
    expect_words(case.key_page, [masthead, "The Key", rule, *speeches, *reasoning])


if __name__ == "__main__":
    for suspects, liars in SIZES:
        for seed in SEEDS:
            case = make_case(*recipe(seed, suspects, liars))
            assert case.number == f"{seed}-{suspects}-{liars}" and len(case.speeches) == suspects
            check(case)
