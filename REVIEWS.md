# Reviews

## 2027-01-09, of d451d07

One small bug, in names. I found none in the advice, the lines, forgetting, the hearings or the accounts.

### Bug: four invisible characters pass as a name, or make an ancestor's name a new one

- **Input.** Call the founder "Ama". Call the second life "Ama" followed by U+FFFC, which can stand in pasted text for a picture. Call the third life U+FFFC alone. U+FFF9, U+FFFA and U+FFFB get through in the same way. Chromium draws all four as nothing, with no width.
- **Right answer.** Both names are refused, with "Someone under the floor still answers to that." and "You'll need a name to be remembered by." README.md says that a name can't be blank, or read the same as an ancestor's, whatever its invisible characters, and Limits doesn't let these off. A zero-width space is refused so.
- **What it did.** It took both. Two graves read "Ama", the third has no name, and lines read "Ama and Ama urged it." An "Ama urged it." could then mean either of them.

### For the owner to decide

README.md names each of these gaps, and each happened when I tried it. You've already let the first three stand as limits.

- **A killed browser brings back the forgotten.** I forgot Ama, and killed Chromium a second later. It reopened at the funeral, with Ama in her grave.
- **A right-to-left override in a name turns figures around.** The eighth funeral showed ".gnidnats 6 ,nik 6 ,niarg 7", just where the player picks an ending. Plain Hebrew and Arabic names read properly there.
- **लक्ष्मीनारायण is refused** as more than twelve letters.
- **Going back to a build from before hearings harms games in progress.** After one move there, two walls that had been given up were giving again in today's build, with no warning. A game at a hearing was called unreadable and replaced. Its text is kept under "saga.unread", but the page has no way to get it back.
- **Two tabs that choose at the same instant lose one choice,** with no warning, in 20 tries of 20. Both tabs then show the same game. It took a script to do it.

### What I tried

All of it was on the built page, in Chromium.

- 200 whole games, against a model written from README.md. It checked each quotation, verdict, line, hearing, price, store, tally and rank. 151 houses left, and the rest went cold after a matter, a hearing, the dues or leaving. A third had names with markup, quotes, braces, Chinese and emoji, and no forgotten name stayed on the page or in storage.
- 1,200 saves from each of the four earlier builds that landed. All loaded with the same screen, stores, graves and advice, and I played 120 of them to the end.
- Double clicks, double taps over "Let the name go", a held Enter, and a yes that another tab had overtaken.
- Storage that was full and then freed, blocked, or cleared by another tab, and saves that were cut short, empty or edited.
- Names at 12 and 13 characters, and with each control, format, space or symbol character below U+20000 that Chromium gave no width.
- Dark mode, and nine screens in ten windows from 320 to 2,560 pixels wide. No button was covered, and nothing ran off the side.
- Six slips, planted together in a copy, with which `stet prove` still passed: a choice, an answer and a forgetting that each sent the wrong move, a `save` that wiped the game, a miscounted dig, and a quotation that told the wrong outcome. A write that went around `save` was refused.

## 2027-01-09, of 63ae0c7

Two small bugs, neither in the game's rules. The bug in names above is still open.

### Bug: after one failed save, a move in a second tab stops the first from saving or catching up

- **Input.** At the third life's first matter, fill the site's storage and make a choice. The page says "Your changes couldn't be saved on this device." Dismiss that, and free the storage. Open a second tab, make a choice there, and close it. In the first tab, play on into the fifth life, and reload.
- **Right answer.** The first tab catches up with the second, and its moves are saved from then on. README.md says that a tab that has fallen behind "catches up instead", and that the game is saved after every move. Its only exception is a newer save that can't be read. With no second tab, saving does resume at the next move.
- **What it did.** The first tab kept its own game and took 24 more moves. It saved none of them, though there was room, and gave no new warning. The reload went back to the third life, so two lives were lost and the forgotten Tamu was back under the floor. If the notice isn't dismissed it stays up, and the same moves are lost. The second tab's game was never overwritten.

### Bug: with large text, the name field and the graves' lists can hardly be read

- **Input.** Set Chromium's font size to 24 ("Very large"), in a window 390 pixels wide, and name a life that has ancestors. The usual font size at 260 pixels, which is that phone zoomed to 150%, breaks as many words.
- **Right answer.** The name can be seen as it's typed, and titles wrap between words, as they do at the usual size from 300 pixels up. The lists are what a player reads to choose whom to forget.
- **What it did.** The field showed only the "T" of "Temmi", under a label that read "Yo / ur / na / me". A grave's "Black glass" ran down the page as "Bl / ac / k / gl / as", beside a whole "Joined hands went well". At 360 pixels it's one letter to a line. The graves' titles also break in desktop windows from 901 to 1,152 pixels wide, as in "hous / e" at 1,024. At 1,366 they're whole.

### For the owner to decide

- **Two more limits on names happen as README.md says.** A blank Braille cell is taken as a name, and so is "Ama" with a Cyrillic A while Ama is remembered. Either can leave a line unclear about whom it means.

### What I tried

I kept to what the review above didn't try. All of it but the balance was on the built page, in Chromium.

- Three whole games by keyboard alone, in windows down to 320 by 256. Every move could be reached, the focus went to each result, and Escape forgot nobody.
- Going back to a cached page and waking a frozen tab after another tab had forgotten someone, once with the question still open. Each caught up, and the old yes did nothing.
- Fonts of 16 to 32 pixels, phones on their side, forced colors, triple clicks, and text swapped out as a page translator would swap it.
- A name sent while an input method was still composing it, Hebrew names in the lines, and 25 odd names, such as half a surrogate pair, a NUL and 200,000 letters. Each was refused, or was still there after a reload.
- 500 saves with one field changed. 407 were called unreadable, and the other 93 played on with no crash.
- Two earlier builds replaced by this one in the same browser, at the fourth funeral. The name that was then forgotten was under no key in storage. A save that's been reformatted by hand does stay, names and all, under "saga.replaced".
- The balance, by a model of my own, with 10,000 games for each player. They lasted 71, 64, 55, 18 and 98 games in 100, each within one of README.md's figure.
- Reading all 63 choices against the times that they need, which README.md says nothing checks. None contradicts them.
