#!/usr/bin/env python3
# Checks that the names that the built program prints lead to its pages, and that each is the folder
# byte for byte, one slash and the file's name.
import os
from itertools import product

from program import run

# Each byte that a name can hold, then real characters, ones that are cut short, overlong or half of
# a surrogate pair, and the character that stands for the byte E9 inside the program.
PIECES = [bytes([byte]) for byte in range(1, 256) if byte != ord("/")] + [
    "é".encode(), "🍰".encode(), b"\xe2\x82", b"\xc0\xaf", b"\xed\xa0\x80", "\U0010fee9".encode(),
]

FOLDERS = [b"caf" + piece for piece in PIECES] + [
    b".", b"./week", b"two//deep", b"\xe9/\xff", os.getcwdb() + b"/\xe9",
]

for folder, slashes in product(FOLDERS, [b"", b"/", b"///"]):
    printed = run("--seed", 1, "--out", folder + slashes, encoding=None).stdout
    pages = [folder + b"/case-1-4-2-puzzle.svg", folder + b"/case-1-4-2-key.svg"]
    assert printed == b"\n".join(pages) + b"\n", f"--out {folder + slashes} printed {printed}"
    for page in pages:
        os.remove(page)  # This fails if it wasn't saved there.
