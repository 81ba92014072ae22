# Advice from Under the Floor

A short game in a web page, drawn in HTML and SVG. You lead one house in Reedmound, a town of rooftop doors, for eight short lives. Each life that you finish is buried under the floor, and advises the next from what happened to it, whether or not the times are still the same.

    stet run --watch    # serves it at http://127.0.0.1:8080
    stet test
    stet prove

It's written in Stet, whose pages are experimental, and it has only been tried in Chromium.

## How to play

Name a life, and settle its four matters of grain, marriage and walls with an open hand, a closed hand or joined hands. How a choice turns out depends on the times that are written in the sky, and not on luck. From the third life on, one of them changes with each life.

The dead speak from below. Each grave shows the times that its owner lived in, with whatever has changed struck out. Heeding them wins a little standing, and defying them costs a little. Some choices build a wall, which gives in every later life, or swear an oath, which takes.

From the fourth death on, each burial rebuilds the house, and you choose which of the three older ancestors to forget. The one who has just died can't be chosen, since every life gets to advise the next. Grain or standing that you can't pay is paid in kin, and the game ends early if none are left. The game is saved in the browser after every move.

## The rules that it keeps

These are proved, for any moves in any order:

- **An ancestor cites only the life that you played.** A memory is made only by settling the matter at hand, and records the way that you chose and how it went. A burial keeps those memories unchanged, and advice is always one of the speaker's own.
- **They urge what went well, and warn against what went badly.** The memory that they pick is one with the highest likeness to the present matter. The scoring of likeness, by topic, people and kind of trouble, is only tested.
- **No more than three ever speak,** and everyone who is remembered speaks on every matter. Nobody is forgotten while there's room, and a fourth burial has to forget one.
- **A forgotten ancestor's advice is gone.** Only the one you choose is forgotten, and they never speak or come back.
- **Their walls and obligations remain.** None is ever removed, and all of them are counted as each new life begins.
- **Every matter has a choice that goes well and one that goes badly,** whatever the times.
- **The stores follow the listed gains and losses,** between 0 and 12, with any shortfall taken from kin. Which gains and losses a choice brings is only tested.

These are only tested:

- All that the page shows: the words of the advice, the figures, the picture and the layers of the mound. Page tests read these back, play all eight lives, and try double clicks, reloads, a second tab, full storage and a damaged save.
- That a forgotten name and its memories are gone from the page and from the saved text.
- The dealing of matters, the turning of the times and the rules for names.
- The balance. In 100 simulated games each, a player who weighs advice against the times lasts in at least 70, and one who simply obeys it in at most 45.

Nothing checks that each story's prose suits the times that it depends on. A saved game that's edited by hand is refused if it has a fourth ancestor, but it can invent memories.

## The code

| In site/src | |
|-|-|
| rules/ | The game, with no vars or views. Start at saga.stet, then lineage.stet and counsel.stet |
| stories/ | The words of the 21 matters |
| game.stet | The saved game, which is the page's only shared state |
| views/, pictures/ | The HTML and the SVG |

It uses Stet's look, icons, dialogs and tooltips. It leaves out extra/data_table, since its short lists of gains and lessons have no headings and nothing to sort, and extra/tree_view, since the ancestors form a line. It has no use for extra/zoomable, as the picture always fits, or for toasts and shortcuts, as each move's result takes the focus and has at most three buttons.
