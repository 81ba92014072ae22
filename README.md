# Advice from Under the Floor

A short game in a web page, drawn in HTML and SVG. You lead one house in Reedmound, a town of rooftop doors, for eight short lives. Each life that you finish is buried under the floor, and advises the next from what happened to it, whether or not the times are still the same.

    stet run --watch    # serves it at http://127.0.0.1:8080
    stet test --scripts # the scripts in test/ need Python and Chromium
    stet prove

It's written in Stet, whose pages are experimental, and it has only been tried in Chromium.

## How to play

Name a life, and settle its four matters of grain, marriage and walls with an open hand, a closed hand or joined hands. How a choice turns out depends on the times that are written in the sky, and not on luck. From the third life on, one of them changes with each life.

The dead speak from below. Each grave shows the times that its owner lived in, with whatever has changed struck out. Heeding them wins a little standing, and defying them costs a little. Some choices build a wall, which gives in every later life, or swear an oath, which takes.

A memory has a small line that says whose word its life took, such as "Ama and Eshi urged it. Kira warned against it." It names those who spoke about the way that was chosen at that matter: first those who urged it, and the eldest first in each sentence. How the matter went makes no difference. Someone who has since been forgotten isn't named, and with nobody to name there's no line. It's on the outcome, in the lists of a funeral and a grave, and after the quotation when an ancestor advises or bears witness. Memories in older saves have their lines too.

Each wall and oath has one hearing, four lives after the life that made it. Hearings come between the fourth matter and the funeral, one at a time, in the order made. If the maker is remembered, they alone speak, and tell their memory of making it. Otherwise nobody does. A hearing makes no memory, counts in no tally and wins no standing. Both answers are always allowed:

| Answer | With a witness | Without |
|-|-|-|
| Pay the oath | −2 of its store | −6 of its store |
| Put it off | −3 standing | −3 standing |
| Keep the wall | nothing | −3 grain |
| Give it up | +3 grain | nothing |

A paid oath takes no more, and a wall that's given up gives no more. Both stay in the mound, count in the dig, and are never made again. The others go on as before, and the mound shows their answer on a line of its own, under what they give or take.

From the fourth death on, each burial rebuilds the house, and you choose which of the three older ancestors to forget. The one who has just died can't be chosen, since every life gets to advise the next. Grain or standing that you can't pay is paid in kin, and the game ends early if none are left. The game is saved in the browser after every move.

After the eighth funeral's forgetting, the house leaves. It pays every unpaid oath and gives up every wall that it still holds, at the prices above and in one account, with the three names that it carries as witnesses. If that leaves no kin, the hearth goes cold. Otherwise the ending is ranked on the stores that remain.

You can see all this coming. A choice and the mound say when a wall or an oath will be heard, or that it's settled on leaving. What the eighth life makes has no later life to give or take in, so the choice and the mound show its price on leaving instead, as in "A wall: −2 grain now, +3 grain on leaving". At a funeral each grave lists what its owner could still witness, and the question before forgetting names it. A funeral lists the heir's dues, with walls and oaths in the order made and then hard times. The eighth shows the stores that each forgetting would leave.

If a move can't be saved, the page says so and plays on, and the next move that has room saves the whole game. But if another tab has saved a game meanwhile, this tab catches up with that one, and its own unsaved moves go.

A game that was saved before there were hearings plays on. A hearing whose moment has passed is skipped, and leaving settles it. A finished game stays as it ended.

A name can't be blank, or read the same as an ancestor's, whatever its capitals, extra spaces or invisible characters. U+FFF9 to U+FFFC are dropped from a name, and a blank Braille cell becomes a space. A character that sets the direction of text is accepted but never drawn, so no name turns the game's words or figures around, and a Hebrew or Arabic name reads from right to left in its own place. The game never suggests a name twice in one house, but you may type a forgotten one again. One that you typed yourself may by chance be suggested later, since nothing is kept of it.

At font sizes from 16 to 24 in windows from 360 pixels up, and at 16 from 260 up, the game's words wrap only between words, the name field has room for a name like "Temmi", and the three stores line up. Only a wide name is ever split.

## Limits

- The one who has just died can't be the one forgotten.
- The eighth life is offered walls and oaths like any other. No later life gains or loses by them, but leaving settles them.
- A name has at most twelve characters, and an accent or a vowel sign that's a character of its own counts as one, so लक्ष्मीनारायण is too long. An invisible character that isn't dropped, such as a zero-width space, counts too.
- A name can differ from an ancestor's only by a look-alike letter.
- A browser that's killed can undo the last minute of moves, a forgetting among them.
- Players can edit their own saves. An edit that agrees with the rest is accepted.
- A memory's line isn't saved, but worked out again from the graves. Every build so far has picked advice in the same way, so the lines in older saves are true. A build that changed which memory is recalled, or a story's topic, people or trouble, would have to save them first.
- A build from before there were hearings can't read a game that's at one or has left, and in any other it reopens what has been answered.

## The rules that it keeps

### Proved

The proofs are about the game's rules, and hold for any moves in any order, and any luck. Three jobs around those rules are only tested: that each button makes the move that it names, that the page draws what the rules give it, and that a game is saved and read back as it was.

- **An ancestor cites only the life that you played.** A memory is made only by settling a matter, and records the way that was chosen and how it went. A life takes its name, its times and its memories to the grave unchanged, and advice is always one of the speaker's own memories.
- **They urge what went well, and warn against what went badly.** None of their other memories is more like the present matter. Likeness counts 3 for the same topic, 2 for the same people, 2 for the same kind of trouble and 1 for the very same matter. Settling the matter doesn't change what they said.
- **A memory's line names an ancestor only for what they really said about that choice at that matter.** It starts with everyone who urged that choice or warned against it, eldest first. Nobody is added later, and only the forgotten drop out. With nobody to name, there's no line. Putting the names into the right sentences is only tested.
- **The lines change no advice, store, tally or ending.**
- **No more than three ever speak,** and everyone who is remembered speaks once on every matter. Nobody is forgotten while there's room, and each burial from the fourth on has to forget one.
- **A forgotten ancestor's advice is gone.** Only the one who is chosen is forgotten, and no move brings them back or lets them speak.
- **Their walls and obligations remain.** None is ever removed from the mound, or made twice. As each new life begins, every wall that's still held gives 1, every unpaid oath takes 1, and each kind of hard time takes 2.
- **A wall or an oath stops only by your answer at its one hearing, or on leaving.** Forgetting never ends one, and what has ended stays ended. Hearings come four lives after the maker's, between the fourth matter and the funeral, in the order made. Either answer is allowed, and changes no memory and no tally.
- **Only a remembered maker bears witness, and only to what they really did.** A maker who is remembered always speaks, and tells their own memory of making it. Nobody gives advice at a hearing.
- **A price that's worked out beforehand is the price that you pay,** for an answer at a hearing, for the heir's dues and for each forgetting at the eighth funeral. An answer costs what the table above says. Leaving pays every unpaid oath and gives up every wall at those prices, with the three names carried as witnesses.
- **A wall or an oath brings what was promised for it,** at its maker's burial, whoever is forgotten. The promise is for each life if a life follows, and for leaving if none does. That a choice and the mound put it in the right words is only tested.
- **The stores change only by the account that's listed.** Each stays between 0 and 12, and any shortfall is taken from kin. A matter's account comes to the 2 that it wins or loses, the standing for heeding or defying the dead, and the price of any wall or oath.
- **The ending's tally is true:** how many matters went well, how often you heeded the dead, and how often that went badly. The ending's rank, and its count of burials, walls and cords, are only tested.
- **A life has four matters, and the house leaves after the eighth life.** The hearth goes cold instead if no kin are left, even by leaving, and for no other reason.
- **The heir gets the times that the funeral foretold.** The second life has the founder's. After that, just one of the rain, the town and the paths changes with each life, and never the same one twice running.
- **There's always a next matter.** A life meets all three topics before it repeats one. It never meets a matter twice, or one that has already left a wall or an oath.
- **Every matter has a choice that goes well and one that goes badly,** whatever the times.
- **No move crashes the rules.** They refuse a move only if it's out of turn, has a faulty name, or forgets someone who can't be forgotten.
- **The page asks before it forgets anyone, or abandons a house that's still going.** It doesn't ask before any other move, even giving up a wall. What's proved is that some question got a yes first. That it was the right question, and that no newer game is overwritten, are only tested. This proof rests on Stet's experimental model of a page.

The proofs take the stories and the tables as written, including which times each choice needs. They also trust these helpers, which are only tested: looking up a choice and how it goes (`Story.choice`, `Matter.goes_well`), knowing the founder's first matter (`is_founding`), knowing which hearing is on show (`bequest_at_hand`) and tidying and judging a name (`tidied`, `Saga.name_fault`).

### Checked as a saved game is read

A save is treated as unreadable unless its parts agree with each other: the stage with the life's number and memories, each memory with its times, the walls and oaths with the choices of those who are remembered, the answers with the hearings that have come, the stores with the account on show, and the tally with the number of matters. Every move is proved to keep these, so a game that was really played passes. If you change what a story's choice needs or leaves, older saves may not, and `stet check` says so.

That isn't a replay, since nothing is kept of the forgotten. An edit that agrees with the rest still gets through, such as other stores between matters, other memories that suit the times, two ancestors with one name, another wall from a forgotten life, or another answer at a past hearing.

### Only tested

- All that the page shows: the words of the advice and the hearings, the figures, the rank of the ending, the picture and the layers of the mound. Page tests read these back, play all eight lives, and try double clicks, reloads, a second tab, full storage, a damaged save, and wide names in narrow windows.
- How the letters are drawn. Scripts measure the built page in Chromium: that no word is split, sticks out or runs into another, for every matter and hearing, that no name turns the text around it, and that no mark, symbol or control which leaves no ink passes as a name. The gate tries six windows, and slow/every_size.sh each font size from 16 to 24. They measure only the fonts that are installed.
- What the choices, the mound, the graves and the question before forgetting say is still to come. Whole games check it against what then happens, and compare hearings, dues and leaving with a plain model.
- The words and the place of each memory's line. Whole games compare every line, after every move, with a diary of what was said at the time.
- That games saved before there were hearings play on, or stay as they ended, and that one saved before there were lines gets them. Three of the saves in those tests were written by those builds.
- That no button changes a game that its tab wasn't showing, and that a yes counts only for the game that it was asked about. The tab catches up instead. If the newer save is one that it can't read, it plays on, and keeps that text under "saga.unread". A browser has no lock on its storage, so one of two saves within a few milliseconds may still be lost.
- That while there's room, every move is saved or its tab catches up, even after a save has failed. Two tabs take turns at random, while storage fills, is freed, is cleared and is written behind their backs.
- That a forgotten name and its memories are gone from the page and from the saved text, and that the name isn't suggested again.
- The odds of each matter, which of two equally like memories is recalled, and the rules for names.
- The balance. Measured over 10,000 simulated games each, a player who weighs advice against the times lasts about 71 games in 100 by keeping their witnesses, 63 by forgetting at random, and 54 by forgetting their witnesses. Forgetting at random, one who simply obeys the advice lasts 18, and one whose every matter goes well lasts 98, since oaths can still ruin them. All of these pay an oath unless that takes the last of the kin, and keep a wall only if it has a witness. The tests repeat this on 100 or 500 games.

Nothing checks that each story's prose suits the times that it depends on.

## The code

| In site/src | |
|-|-|
| rules/ | The game, with no vars or views. Start at saga.stet, then lineage.stet, counsel.stet and hearing.stet. plausible.stet has what a saved game is checked for |
| stories/ | The words of the 21 matters and the 14 hearings |
| game.stet | The saved game, which is the page's only shared state |
| views/, pictures/ | The HTML and the SVG. A name goes on the page by `Life.shown_name`, and never as it was typed |

It uses Stet's look, icons, dialogs and tooltips. It leaves out extra/data_table, since its short lists of gains, prices and lessons have no headings and nothing to sort, and extra/tree_view, since the ancestors form a line. It has no use for extra/zoomable, as the picture always fits, or for toasts and shortcuts, as each move's result takes the focus and has at most three buttons.
