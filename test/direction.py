#!/usr/bin/env python3
"""Whatever a name holds, the game's words and figures are drawn from left to right, a list of names
keeps its order, and a Hebrew or Arabic name is drawn from right to left."""
import json
import sys

sys.dont_write_bytecode = True
from support.browser import finish, open_page, renamed

CONTROLS = "\u061c\u200e\u200f\u202a\u202b\u202c\u202d\u202e\u2066\u2067\u2068\u2069"

# Each of these ends an isolate or a paragraph, and so could let out what follows it.
ENDS = "\u2069\u202c\u2029\u0085\u001c"

HEBREW, ARABIC = "שרה", "سارة"

with open_page() as tab:
    tab.set_window(16, 1280)
    saves = tab.call("playHouse", True)
    assert "left" in json.loads(saves[-1])["stage"], "the house should last"

    cases = [(save, name) for save in saves for name in ("Ilu\u2069\u202e", HEBREW)]
    names = [
        *(f"{name}{control}" for name in ("Ilu", HEBREW, ARABIC) for control in CONTROLS),
        *(f"{control}{name}" for name in ("Ilu", HEBREW) for control in CONTROLS),
        *(f"Ilu{end}{rest}" for end in ENDS for rest in ("\u202e", "\u2067", HEBREW)),
    ]
    cases += [(save, name) for save in saves[-2:] for name in names]
    finish([
        f"{name!a}: {fault!a}"
        for save, name in cases for fault in tab.call("faultsOn", renamed(save, name), "turnedText")
    ])
