#!/usr/bin/env python3
# Holds the pages of drafts to the same checks as those of seeds, and checks that a refused draft
# leaves nothing behind, and that the search gives up in time.
import os
import resource
from pathlib import Path

import layout
import pages
import whos_who
from drawing import case_number_in, make_case
from program import SIZES, run

NUMBERS = "none one two three four five six".split()

ORDINARY_STORY = (
    "The cake was meant for R&D's <big> launch on Wednesday morning — Mohammadou had ordered it "
    "weeks ago. When the management came down from the boardroom, someone had left a warm spoon "
    "among some crumbs."
)
assert len(ORDINARY_STORY) == 200

STORIES = ["Gone.", ORDINARY_STORY, ORDINARY_STORY.upper(), ORDINARY_STORY * 2, "@—Æ@—Æ " * 30]
CASTS = [
    "Mohammadou Montgomery Emmanuelle Wilhelmina Bernadette Gwendoline".split(),
    "Zoë Al Łukasz Anaïs If NAME".split(),
    "Illillillill Iïïïïïïïïïïï Aťťťťťťťťťťť ÆÆÆÆÆÆÆÆ WWWWWWWWWW Mmmmmmmmmmm".split(),
]


def draft(story, names, liars, statements=()):
    verb = "is" if liars == 1 else "are"
    rule = f"Exactly {NUMBERS[liars]} of the {NUMBERS[len(names)]} {verb} lying."
    lineup = [f"{name}: {said}" for name, said in zip(names, [*statements, *"??????"])]
    return "\n".join([story, f"Exactly one suspect ate the cake. {rule}", *lineup])


# Saves a draft, and returns the options that read it.
def from_draft(words):
    Path("draft.txt").write_text(words, encoding="utf-8")
    return ["--from", "draft.txt"]


# Returns the suspects' faces.
def check_pages(words, seed):
    case = make_case(*from_draft(words), "--seed", seed)
    pages.check(case)
    layout.check(case.puzzle_page)
    layout.check(case.key_page)
    whos_who.check(case)

    lineup = whos_who.read_lineup(case.puzzle_page)
    return [whos_who.face(suspect.portrait) for suspect in lineup.values()]


def check_refusal(words, code, error):
    result = run(*from_draft(words), "--out", "refused", exit_code=code)
    assert result.stdout == "", result
    assert error in whos_who.only(result.stderr.splitlines()), result
    assert not os.path.exists("refused")


def check_every_size_story_and_cast():
    for cast in CASTS:
        faces = {}
        for suspects, liars in SIZES:
            for seed, story in enumerate(STORIES):
                drawn = check_pages(draft(story, cast[:suspects], liars), seed)
                assert faces.setdefault(suspects, drawn) == drawn, "the same cast has other faces"


def check_the_longest_key():
    check_pages(Path(__file__).with_name("draft-longest-key.txt").read_text(encoding="utf-8"), 0)


def check_five_suspects_in_one_section():
    check_pages(draft("Gone.", CASTS[0], 1, ["I didn't eat it."] + ["Mohammadou ate it."] * 5), 0)


def check_refusals_save_nothing():
    check_refusal(draft("Gone.", ["Al", "Bo", "cy"], 1), 2, "line 5")
    check_refusal(draft("Gone.", CASTS[1], 1, ["Al ate it."] * 6), 3, "nobody can be guilty")
    check_refusal(draft("Gone.", CASTS[1][:5] + ["W" * 12], 1), 2, "won’t fit")
    check_refusal(novel(), 2, "won’t fit")


# Returns a draft whose story is a megabyte long.
def novel():
    return draft(f"{ORDINARY_STORY}\n" * 5000, CASTS[0], 3)


def text_of(words):
    return run(*from_draft(words), "--text").stdout


def check_a_novel_reads_back():
    text = text_of(novel())
    assert text.count(ORDINARY_STORY) == 5000 and text_of(text) == text


def check_answering_a_novel_saves_nothing():
    text = text_of(novel())
    files = sorted(os.listdir())
    answer = whos_who.only(run(*from_draft(text), "--answer").stdout.splitlines())
    start = f"Case {case_number_in(text)}: {whos_who.culprit_in(text)} ate the cake. The three liars "
    assert answer.startswith(start), answer
    assert sorted(os.listdir()) == files, "--answer saved something"


# This goes by the processor's time, which other scripts that are running don't add to.
def seconds_used():
    usage = resource.getrusage(resource.RUSAGE_CHILDREN)
    return usage.ru_utime + usage.ru_stime


def check_the_search_gives_up_in_time():
    start = seconds_used()
    paradox = draft("Gone.", CASTS[1], 3, ["Al is lying.", "Zoë is telling the truth."])
    check_refusal(paradox, 3, "found no statements that work")
    assert seconds_used() - start < 5, "the search took too long to give up"


check_every_size_story_and_cast()
check_the_longest_key()
check_five_suspects_in_one_section()
check_refusals_save_nothing()
check_a_novel_reads_back()
check_answering_a_novel_saves_nothing()
check_the_search_gives_up_in_time()
