#!/usr/bin/env python3
"""With large text, or in a narrow window, the game's words wrap only between words, the name field
shows the name, and the stores line up."""
import json
import sys

sys.dont_write_bytecode = True
from support.browser import finish, open_page, renamed

# A font size and a width.
WINDOWS = [(24, 360), (24, 390), (24, 1024), (16, 260), (16, 360)]


def at(saves, life, stage):
    games = map(json.loads, saves)
    return next(it for it in games if it["lineage"]["living"]["number"] == life and stage in it["stage"])


with open_page() as tab:
    saves = tab.call("playHouse", True)
    full = {**at(saves, 4, "facing"), "stores": {"grain": 10, "kin": 11, "standing": 10}}
    games = [at(saves, 4, "born"), full, at(saves, 4, "dead"), at(saves, 8, "dead"), at(saves, 9, "left")]
    faults = []
    for font_size, width in WINDOWS:
        tab.set_window(font_size, width)
        for game in games:
            found = tab.call("faultsOn", renamed(json.dumps(game), "Temmi"), "layoutFaults")
            faults += [f"size {font_size}, width {width}: {fault}" for fault in found]
    finish(list(dict.fromkeys(faults)))
