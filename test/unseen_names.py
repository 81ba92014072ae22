#!/usr/bin/env python3
"""A character that Chromium draws as nothing is no name. The browser picks the characters here, so
this can't share a gap with the game's own list."""
import sys
import unicodedata

sys.dont_write_bytecode = True
from support.browser import finish, open_page

BLANK = "You'll need a name to be remembered by."

# Unassigned and private characters are left out, and so are the 130,000 or so uncased letters.
characters = [
    chr(code) for code in range(sys.maxunicode + 1)
    if unicodedata.category(chr(code)) not in ("Cn", "Co", "Cs", "Lo")
]

with open_page() as tab:
    unseen = tab.call("inkless", characters)
    assert "\u200b" in unseen and "A" not in unseen and tab.call("typeName", "A") == ""
    finish([
        f"U+{ord(character):04X} can't be seen, and is taken as a name"
        for character in unseen if tab.call("typeName", character) != BLANK
    ])
