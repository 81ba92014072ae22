# Reviews

## 2027-01-09, of d451d07

One small bug, in names. I found none in the advice, the lines, forgetting, the hearings or the accounts.

### Bug: four invisible characters pass as a name, or make an ancestor's name a new one

- **Input.** Call the founder "Ama". Call the second life "Ama" followed by U+FFFC, which can stand in pasted text for a picture. Call the third life U+FFFC alone. U+FFF9, U+FFFA and U+FFFB get through in the same way. Chromium draws all four as nothing, with no width.
- **Right answer.** Both names are refused, with "Someone under the floor still answers to that." and "You'll need a name to be remembered by." README.md says that a name can't be blank, or read the same as an ancestor's, whatever its invisible characters, and Limits doesn't let these off. A zero-width space is refused so.
- **What it did.** It took both. Two graves read "Ama", the third has no name, and lines read "Ama and Ama urged it." An "Ama urged it." could then mean either of them.

### For the owner to decide

README.md names each of these gaps, and each happened when I tried it. You've already let the first three stand as limits.

- **A killed browser brings back the forgotten.** I forgot Ama, and killed Chromium a second later. It reopened at the funeral, with Ama in her grave.
- **A right-to-left override in a name turns figures around.** The eighth funeral showed ".gnidnats 6 ,nik 6 ,niarg 7", just where the player picks an ending. Plain Hebrew and Arabic names read properly there.
- **लक्ष्मीनारायण is refused** as more than twelve letters.
- **Going back to a build from before hearings harms games in progress.** After one move there, two walls that had been given up were giving again in today's build, with no warning. A game at a hearing was called unreadable and replaced. Its text is kept under "saga.unread", but the page has no way to get it back.
- **Two tabs that choose at the same instant lose one choice,** with no warning, in 20 tries of 20. Both tabs then show the same game. It took a script to do it.

### What I tried

All of it was on the built page, in Chromium.

- 200 whole games, against a model written from README.md. It checked each quotation, verdict, line, hearing, price, store, tally and rank. 151 houses left, and the rest went cold after a matter, a hearing, the dues or leaving. A third had names with markup, quotes, braces, Chinese and emoji, and no forgotten name stayed on the page or in storage.
- 1,200 saves from each of the four earlier builds that landed. All loaded with the same screen, stores, graves and advice, and I played 120 of them to the end.
- Double clicks, double taps over "Let the name go", a held Enter, and a yes that another tab had overtaken.
- Storage that was full and then freed, blocked, or cleared by another tab, and saves that were cut short, empty or edited.
- Names at 12 and 13 characters, and with each control, format, space or symbol character below U+20000 that Chromium gave no width.
- Dark mode, and nine screens in ten windows from 320 to 2,560 pixels wide. No button was covered, and nothing ran off the side.
- Six slips, planted together in a copy, with which `stet prove` still passed: a choice, an answer and a forgetting that each sent the wrong move, a `save` that wiped the game, a miscounted dig, and a quotation that told the wrong outcome. A write that went around `save` was refused.
