# Advice from Under the Floor

This is a short game in a web page, drawn in HTML and SVG. You lead one house in Reedmound, a town of rooftop doors, and try to keep it alive for eight short lives. Each life that you finish is buried under the floor, and advises the next from what happened to it. The times change, but the advice doesn't, and only three of the dead can be remembered.

## How to run it

The game is written in Stet. Run `stet run --watch` in the project's folder, and open http://127.0.0.1:8080. To check it, run `stet prove` and `stet test --scripts`, whose scripts need Python and Chromium.

## How to play

### Your first moves

1. A new house has 6 grain, 8 kin and 6 standing. The sky reads "Wet years", "Room to build" and "Busy paths".
2. Keep the name Ama, and press **Climb down the ladder**. Your first matter is "The first wall".
3. Choose **Build a thick wall that's all your own**. The page says "It went well", because the town had room to spare. You win 2 standing and feed the builders 2 grain, which leaves 4 grain, 8 kin and 8 standing.
4. Press **Let the years pass**. The next matter is drawn by chance. After the fourth, press **Bury Ama under the floor**, and she will advise her heir.

The game is saved in your browser after every move.

### Matters and stores

Each life settles four matters, with an open hand, a closed hand or joined hands. Whether a choice goes well depends on the times that are written in the sky, and never on luck. You win or lose 2 grain in a matter of grain, 2 kin in a marriage, and 2 standing in a matter of walls.

The house holds from 0 to 12 of each of these three stores. Grain or standing that you can't pay is paid in kin.

### The dead

Each ancestor recalls the most similar matter in their own life. They urge what went well, and warn against what went badly. Their grave shows the times that they lived in, with whatever has changed struck out, so you can judge whether the advice still fits. A choice wins 1 standing if more of them urge it than warn against it, and costs 1 if it's the other way round.

A small line under a memory says whose word that life took, such as "Ama and Eshi urged it. Kira warned against it."

### Walls and oaths

Some choices build a wall, which costs 2 grain now and gives 1 of its store as each later life begins. Others swear an oath, which brings 3 of its store now and takes 1 as each later life begins. The mound, below the graves, keeps them all.

Four lives after a wall or an oath was made, someone comes about it for its one hearing. If you still remember its maker, they bear witness. You can always give either answer.

| Answer | With a witness | Without |
|-|-|-|
| Pay the oath | −2 of its store | −6 of its store |
| Put it off | −3 standing | −3 standing |
| Keep the wall | nothing | −3 grain |
| Give it up | +3 grain | nothing |

A paid oath takes no more, and a wall that's given up gives no more. The others go on as before.

### Funerals

A funeral shows the heir's times and dues. The second life has the founder's times. After that, one of the rain, the town and the paths changes with each life, and never the same one twice running. Hard times add to the dues: dry years take 2 grain, empty paths 2 kin, and a crowded town 2 standing.

From the fourth funeral on, the house is rebuilt, and you choose one of the three older ancestors to forget. The one who has just died can't be chosen. Each grave lists what its owner could still witness, and the page names it again when it asks if you're sure.

### The endings

After the eighth funeral's forgetting, the house leaves. It pays every unpaid oath and gives up every wall that it still holds, at the prices above and in one account. The three names that it carries are its witnesses. That funeral shows what each forgetting would leave you.

| Ending | What earns it |
|-|-|
| The first house of the new town | You leave with grain, kin and standing that add up to 30 or more. |
| A good house, with jars to carry | They add up to between 18 and 29. |
| A thin house, but a living one | They add up to 17 or less. |
| The hearth goes cold | No kin are left, whether in an earlier life or on leaving. |

## What is proved, and what is only tested

### Proved

The proofs hold for any moves in any order, and any luck. They begin with the three rules in SPEC.md.

1. **An ancestor cites only the life that you played, urging what went well and warning against what went badly.** A memory is made only by settling a matter, and records the choice and how it went. A life takes its name, times and memories to the grave unchanged. None of an ancestor's other memories is more like the matter at hand, and settling it doesn't change what they said.
2. **No more than three ever speak.** Everyone who is remembered speaks once on every matter. Nobody is forgotten while there's room, and each burial from the fourth on forgets one.
3. **A forgotten ancestor's advice is gone, though their walls and oaths remain.** Only the one who is chosen is forgotten, and no move brings them back or lets them speak. No wall or oath is ever removed from the mound, or made twice.

These are proved too.

- The stores stay within their limits, and change only by the account that's listed. Its amounts are those above, and a price that was worked out beforehand is the one that you pay.
- A wall or an oath brings what was promised at its maker's burial. It stops only by your answer or on leaving, and then for good.
- Hearings come in their turn, and change no memory or tally. A remembered maker always speaks at one, with their own memory of making the thing, and nobody else does.
- A line starts with just those who urged that choice or warned against it, eldest first, and only the forgotten drop out. No move depends on a line.
- A life has four matters, and the house leaves after eight lives unless no kin are left. The times turn as described, and the heir gets those that were foretold.
- The ending counts truly how many matters went well, how often you heeded the dead, and how often that went badly.
- There's always a next matter, and in any times it has a choice that goes well and one that goes badly. A life meets all three topics before it repeats one, and never meets a matter twice, or one that has already left a wall or an oath.
- No move crashes the rules, or makes a game that fails the checks on a save. One is refused only if it's out of turn, has a faulty name, or forgets someone who can't be forgotten.
- Some question gets a yes before the page forgets anyone, or abandons a house that's still going. This rests on Stet's experimental model of a page.

The proofs take the stories and the tables as written, including which times each choice needs. They also trust a few helpers that are only tested: `Story.choice`, `Matter.goes_well`, `is_founding`, `bequest_at_hand`, `tidied` and `Lineage.name_fault`.

### Only tested

- Page tests check all that's drawn, including the ending's rank and the dig's counts, and that each button asks the right question and makes the right move.
- Whole games are compared with plain models, each forecast with what then happens, and each line's words with a diary.
- Saving is tested with damaged saves, older builds' saves, full storage and two tabs. No button or yes changes a game that its tab wasn't showing, and nothing of a forgotten name or its memories stays on the page or in the save.
- The rules for names, the odds of each matter and the choice between equally like memories are tested.
- Scripts check in Chromium, with the installed fonts, that no word is split, sticks out or runs into another, that no name turns the text around it, and that no inkless mark passes as a name. They try six windows, and slow/every_size.sh tries more.
- The balance was measured over 10,000 games for each kind of player, and the tests repeat that on 100 or 500. One who weighs advice against the times lasts about 71 games in 100 by keeping their witnesses, 63 by forgetting at random, and 54 by forgetting their witnesses. Forgetting at random, one who simply obeys lasts 18, and one whose every matter goes well lasts 98, since oaths can still ruin them. They all pay an oath unless that takes the last of the kin, and keep a wall only if it has a witness.

Nothing checks that a story's prose suits the times that it depends on.

## The fine print

### Advice and lines

- Two matters' likeness counts 3 for the same topic, 2 for the same people, 2 for the same kind of trouble and 1 for being the very same. Of two equally like memories, the earlier is recalled.
- A line names those who urged the choice before those who warned against it, however the matter went. With nobody to name, there's no line. It shows on the outcome, in the lists of a funeral and a grave, and after the quotation when an ancestor advises or bears witness.
- A line isn't saved, but worked out from the graves, so memories in older saves have theirs too. A build that changed which memory is recalled, or a story's topic, people or trouble, would have to save the lines first.

### Walls, oaths and hearings

- Hearings come between the fourth matter and the funeral, one at a time, in the order that the things were made. They win no standing. The page doesn't ask before you give up a wall, or before any move but forgetting and starting over.
- A choice and the mound say when a wall or an oath will be heard, or that it's settled on leaving. The mound then shows your answer, on a line of its own if the thing still gives or takes. What has been ended still counts in the dig at the ending.
- The eighth life is offered walls and oaths like any other. No later life gains or loses by them, so the choice and the mound show their price on leaving, as in "A wall: −2 grain now, +3 grain on leaving".
- The heir's dues list walls and oaths in the order made, and then hard times.

### Names

- A name can't be blank, or read the same as an ancestor's, whatever its capitals, extra spaces or invisible characters. It can still differ by only a look-alike letter.
- A name has at most twelve characters, without the spaces around it. An accent, a vowel sign or an invisible character counts if it's a character of its own, so लक्ष्मीनारायण is too long.
- U+FFF9 to U+FFFC are dropped from a name, and a blank Braille cell becomes a space. A character that sets the direction of text is accepted but never drawn. A Hebrew or Arabic name reads from right to left in its own place.
- The game never suggests a name twice in one house, but you may type a forgotten one again. One that you typed may by chance be suggested later, since nothing is kept of it.

### Saving

- If a move can't be saved, the page says so and plays on, and the next move that has room saves the whole game.
- A tab that's behind another catches up with it, and loses any moves that it couldn't save. If it can't read the newer save, it plays on, and keeps that text under "saga.unread".
- A browser has no lock on its storage, so one of two saves within a few milliseconds may be lost. A browser that's killed can undo the last minute of moves, a forgetting among them.
- A save is unreadable unless its parts agree: the stage with the life's number and memories, each memory with its times, the walls and oaths with the choices of the remembered, the answers with the hearings that have come, the stores with the account on show, and the tally with the number of matters.
- Players can edit their saves, and an edit that agrees with the rest is accepted. That could be other stores between matters, other memories that suit the times, two ancestors with one name, another wall from a forgotten life, or another answer at a past hearing.
- A game that was saved before there were hearings plays on. A hearing whose moment has passed is skipped, and leaving settles it. A finished game stays as it ended.
- A build from before there were hearings can't read a game that's at one or has left, and in any other game it reopens what has been answered.

### Browsers

- Stet's pages are experimental, and this one has only been tried in Chromium.
- The layout is made for font sizes from 16 to 24 in windows from 360 pixels wide, and for size 16 from 260. There, only a wide name is ever split between lines, the name field has room for a name like "Temmi", and the three stores line up.

## The code

Paths are in site/src, unless they begin with site/, test/ or slow/.

| Where | What's there |
|-|-|
| rules/ | The game, with no vars or views. Start at saga.stet, which has the moves, and go on to lineage.stet, counsel.stet, estate.stet and hearing.stet. |
| rules/saga/ | What every move is proved to do (laws.stet, proofs.stet), who speaks (voices.stet) and what's to come (forecasts.stet). |
| rules/names.stet | How a name is judged, kept, compared and drawn. Views draw one only by `Life.shown_name`. |
| rules/plausible.stet | The checks on a save. |
| stories/ | The 21 matters and 14 hearings. Changing what a choice needs or leaves may make older saves unreadable, and `stet check` says so. |
| game.stet | The saved game, which is the page's only shared state. |
| app.stet, views/, pictures/ | The HTML and the SVG, each with its own styles beside it. |
| site/style.css, site/styles/ | The styles that views share. |
| test/, slow/ | The scripts that measure the built page. |

Tests are beside what they test, and those that span the page are beside app.stet. Their helpers are in testing/. Take a game from by_hand.tests for exact stores, graves, walls or oaths, from chronicle.tests to know who said what in real play, and from players.tests when any game will do. Edit it with drafts.tests, and open it with tabs.tests.

Spec functions such as `price_in`, and rules/model.tests, repeat the code on purpose, so that a slip in either shows.

The page uses Stet's look, icons, dialogs and tooltips. It leaves out extra/data_table, since its short lists have no headings and nothing to sort, and extra/tree_view, since the ancestors form a line. It has no use for extra/zoomable, as the picture always fits, or for toasts and shortcuts, as each move's result takes the focus and has at most three buttons.
