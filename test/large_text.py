#!/usr/bin/env python3
"""With large text, or in a narrow window, the game's words wrap only between words, the name field
shows the name, the stores line up, and no two things run together. `--all` tries every font size,
and many more widths."""
import json
import pathlib
import re
import sys

sys.dont_write_bytecode = True
from support.browser import finish, open_page, renamed

# A font size and a width. The layout changes after 900 and 1,150, and is tightest just past them.
if "--all" in sys.argv:
    WIDTHS = [360, 390, 430, 480, 540, 600, 700, 900, 901, 1024, 1151, 1366, 1600]
    WINDOWS = [(size, width) for size in range(16, 25) for width in WIDTHS]
    WINDOWS += [(16, width) for width in range(260, 360, 20)]
else:
    WINDOWS = [(24, 360), (24, 390), (24, 901), (24, 1024), (16, 260), (16, 360)]


def at(saves, life, stage):
    games = map(json.loads, saves)
    return next(it for it in games if it["lineage"]["living"]["number"] == life and stage in it["stage"])


def tightest_screens(saves):
    """Where there's least room: the name field, stores of two digits, the graves' lists and the
    ending. These are always measured, whichever screens `covering` picks."""
    full = {**at(saves, 4, "facing"), "stores": {"grain": 10, "kin": 11, "standing": 10}}
    games = [at(saves, 4, "born"), full, at(saves, 4, "dead"), at(saves, 8, "dead"), at(saves, 9, "left")]
    return [renamed(json.dumps(game), "Temmi") for game in games]


def cases_of(table, file):
    """The names that a save uses for the rows of one of the rules' tables. The built page doesn't
    list them, a few games don't meet them all, and a list kept here would miss a new story. So
    they're read from the source, where each row begins with its name."""
    source = pathlib.Path("site/src/rules", file).read_text()
    rows = source.split(f"pub table {table} ")[1].split("}")[0]
    cases = re.findall(r"^  (\w+)", rows, re.M)
    assert cases, f"{file} should have the rows of {table}"
    return cases


def every_story(tab, saves):
    """A save for each matter and each hearing, made by putting it in the place of another."""
    stories = {"facing": cases_of("Matter", "matter.stet"), "hearing": cases_of("Legacy", "estate.stet")}
    for stage, cases in stories.items():
        games = [game for game in map(json.loads, reversed(saves)) if stage in game["stage"]]
        for case in cases:
            edits = (
                json.dumps({**game, "stage": {stage: case}}) if stage == "facing"
                else json.dumps(game).replace(f'"{game["stage"][stage]["legacy"]}"', f'"{case}"')
                for game in games
            )
            save = next((edit for edit in edits if tab.call("show", edit)), None)
            assert save, f"no game has room for {case}"
            yield save


def words_on(tab, save):
    tab.call("store", save)
    return set(tab.call("wordsInPlace"))


def covering(tab, saves):
    """A few of the saves, which between them show every word in every place that any does."""
    unseen = {save: words_on(tab, save) for save in saves}
    while unseen:
        save = max(unseen, key=lambda it: len(unseen[it]))
        yield save
        seen = unseen[save]
        unseen = {other: rest for other, words in unseen.items() if (rest := words - seen)}


with open_page() as tab:
    first = tab.call("playHouse", True)
    played = first + [save for is_wise in (True, True, False) for save in tab.call("playHouse", is_wise)]
    assert "died_out" in json.loads(played[-1])["stage"], "the last house should go cold"
    saves = [None, *tightest_screens(first), *covering(tab, [*played, *every_story(tab, played)])]

    faults = []
    for font_size, width in WINDOWS:
        tab.set_window(font_size, width, height=1000)
        found = [fault for save in saves for fault in tab.call("faultsOn", save, "layoutFaults")]
        for opener in ("How to play", "Start over"):
            found += tab.call("faultsInDialog", opener, "layoutFaults")
        faults += [f"size {font_size}, width {width}: {fault}" for fault in dict.fromkeys(found)]
    finish(faults)
