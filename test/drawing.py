# Has the built program save a case, and works out where each thing on its pages is drawn.
import re
import xml.etree.ElementTree as ElementTree
from collections import namedtuple

from program import run

SVG = "{http://www.w3.org/2000/svg}"

# In thousandths of the font's size. These are from Liberation Sans itself, and not from the
# program's own estimates. Helvetica and Arial have the same widths.
WIDTHS = {
    "normal": {
        222: "ijl’", 278: "ftI .,:·ï", 333: "r-“”", 500: "cksvxyzJ", 556: "abdeëghnopquLŁ0123456789?",
        611: "FTZ", 667: "ABEKPSVXY&", 722: "wCDHNRU", 778: "GOQ", 833: "mM", 944: "W",
        191: "'", 375: "ť", 584: "<>", 1000: "Æ—", 1015: "@",
    },
    "bold": {
        278: "ijlI .,·’ï", 333: "ft:-", 389: "r", 500: "z“”", 556: "aceëksvxyJ0123456789",
        611: "bdghnopquFLŁTZ?", 667: "EPSVXY", 722: "ABCDHKNRU", 778: "wGOQ", 833: "M", 889: "m",
        944: "W", 479: "ť", 1000: "Æ",
    },
}
LETTER_WIDTHS = {
    weight: {letter: width for width, letters in widths.items() for letter in letters}
    for weight, widths in WIDTHS.items()
}
ASCENT, DESCENT = 0.75, 0.22

# A title's serif font varies from one machine to another, so it's given this much more room.
TITLE_ALLOWANCE = 1.1


class Box(namedtuple("Box", "left top right bottom")):
    def contains(self, other):
        return (self.left <= other.left and other.right <= self.right
                and self.top <= other.top and other.bottom <= self.bottom)

    def overlaps(self, other):
        return (self.left < other.right and other.left < self.right
                and self.top < other.bottom and other.top < self.bottom)


Label = namedtuple("Label", "box words size color")
Panel = namedtuple("Panel", "box color")
Picture = namedtuple("Picture", "box element")
Bubble = namedtuple("Bubble", "box tip color")
Page = namedtuple("Page", "box labels panels pictures bubbles")
Case = namedtuple("Case", "number speeches puzzle_page key_page puzzle_text key_text")

SPEECH = re.compile(r"^(\w+): “(.*)”$", re.MULTILINE)


def numbers(text):
    return [float(number) for number in re.findall(r"-?[\d.]+", text)]


def read_label(element):
    x, y, size = (float(element.get(name)) for name in ["x", "y", "font-size"])
    widths = LETTER_WIDTHS[element.get("font-weight")]
    width = sum(widths[letter] for letter in element.text) * size / 1000
    if element.get("font-family"):
        width *= TITLE_ALLOWANCE

    left = x - width * {"start": 0, "middle": 0.5}[element.get("text-anchor", "start")]
    box = Box(left, y - ASCENT * size, left + width, y + DESCENT * size)
    return Label(box, element.text, size, element.get("fill"))


def read_panel(element):
    x, y, width, height = (float(element.get(name)) for name in ["x", "y", "width", "height"])
    return Panel(Box(x, y, x + width, y + height), element.get("fill"))


# Each picture is drawn on a disc, which is its first element.
def read_picture(element):
    x, y, scale = (numbers(element.get("transform")) + [1])[:3]
    y += float(element[0].get("cy", 0)) * scale
    radius = float(element[0].get("r")) * scale
    return Picture(Box(x - radius, y - radius, x + radius, y + radius), element)


# The outline starts at the tip of the tail, and its other corners are the body's.
def read_bubble(element):
    corners, x, y = [], 0, 0
    for command, arguments in re.findall(r"([A-Za-y])([^A-Za-z]*)", element.get("d")):
        values = numbers(arguments)
        if command in "ML":
            x, y = values
        elif command == "H":
            [x] = values
        elif command == "V":
            [y] = values
        else:
            assert command == "q", command
            x, y = x + values[2], y + values[3]
        corners.append((x, y))

    left, top, x_scale, y_scale = numbers(element.get("transform"))
    tip, *body = [(left + x * x_scale, top + y * y_scale) for x, y in corners]
    xs, ys = zip(*body)
    return Bubble(Box(min(xs), min(ys), max(xs), max(ys)), tip, element.get("stroke"))


def read_page(path):
    root = ElementTree.parse(path).getroot()
    assert root.tag == f"{SVG}svg", f"{path} isn't SVG"
    page = Page(Box(*numbers(root.get("viewBox"))), [], [], [], [])
    _title, _paper, *elements = root
    for element in elements:
        tag = element.tag.removeprefix(SVG)
        if tag == "text":
            page.labels.append(read_label(element))
        elif tag == "rect":
            page.panels.append(read_panel(element))
        elif tag == "g":
            page.pictures.append(read_picture(element))
        elif tag == "path" and element.get("transform"):
            page.bubbles.append(read_bubble(element))
        else:
            is_dividing_line = tag == "path" and re.fullmatch(r"M\d+ \d+H\d+", element.get("d"))
            assert is_dividing_line, f"{path} has a {tag} that this can't place"

    return page


# Returns the puzzle's page and the key's.
def draw(*options):
    return [read_page(path) for path in run(*options).stdout.splitlines()]


def case_number_in(text):
    return text.splitlines()[0].split()[-1]


# Makes the same case as pages and as text. `speeches` has each speaker's words in the text.
def make_case(*options):
    puzzle_text, key_text = run(*options, "--text").stdout.split("\f")
    speeches = dict(SPEECH.findall(puzzle_text))
    return Case(case_number_in(puzzle_text), speeches, *draw(*options), puzzle_text, key_text)
