# Reviews

## 2027-01-08, at 6e9d83c

### Bugs

Each was seen in the built page, in Chromium.

**1. Links that are opened together lose reaches, without a word.**

- Input: copy the links to two different reaches. In a browser with nothing saved, open both at once, each in a new tab, as "Open all" on a folder of bookmarks would.
- Right: both are listed, and each tab shows its own. README.md says of a link, "Opening it lists the reach and shows it".
- Seen: only one is listed. The other tab shows Sunbury with no sentence, and its link has left the address, so a reload doesn't bring it back. That happened in 10 of 10 tries with two links, with three, and with three on a list of 20. Links that were opened 100 ms or more apart lost nothing.

**2. An old Discard question can take a newer draft.**

- Input: in tab A, press Chart a reach, make j2 bank and press Discard. Leave the question open, and go to another page in that tab. In tab B, press Chart a reach and discard that draft. Start another, put a Clover adult on a2, and name it "Second". In A, press Back, and then "Discard it".
- Right: A has no question when it comes back, and "Second" is kept. README.md says, "Discard's question goes away if another tab drops the draft."
- Seen: the question is still open, and the yes drops "Second" in both tabs, for good. The same happens if A stays on the page but the browser freezes it meanwhile, as it may a tab in the background.

**3. One tab can pull another out of its game and into charting.** This is minor.

- Input: in tab A, press Chart a reach, and go to another page. In tab B, press Chart a reach and discard the draft. In A, open the game again by its address, and row to e4. In B, press Chart a reach.
- Right: A stays at Sunbury, since nobody asked to chart there. README.md has two tabs each rowing as they like.
- Seen: A's game is replaced by "Your draft".

### For the owner to decide

These look deliberate, but could hurt a player.

- **Flip refuses many ordinary reaches,** though the ticket expects none to be refused. Of 109 reaches made by adding one cygnet to one of the first four, each with a shortest route as its mark, 27 have a flipped route that doesn't finish. For one, chart Shepperton with an Alder cygnet at h3, and finish it by boat 1 to d4 and e4, boat 2 to f4 and g4, and a hold. Flip refuses it, yet its flip can be finished in five strokes too: 1 to d3, 2 to f3, 1 to e3, 2 to g3, and a hold. At least 22 of the 27 can be finished upside down. Should Flip offer these as a trial?
- **Beating a flip's mark can stop it from flipping back,** against the rule that flipping a flipped reach gives the original again. Chart Sunbury with an Alder cygnet at d1. Finish it by three holds, e4, a hold, f4, g4 and a hold, and flip it. Finish the flip by e3, e4, f4, a hold, f3, g3 and a hold. Remove the original, and Flip refuses to bring it back.
- **"Row it again" after a trial can wipe an older attempt.** Leave Eel Pie at 3 strokes, chart from it, change nothing, and finish the trial. Press "Row it again", and Eel Pie is saved at 0 strokes, with no question. The charting ticket says that a reach which arrives again keeps its unfinished attempt.
- **Leaving a trial loses its strokes, with no question and no Undo.** "Charting" sits beside Restart, so one slip of a finger can lose up to 60 strokes.
- **A save that's cut short loses all of it.** With the last five characters off a saved list of 20, none is listed, though the list does show its notice. A draft that's cut short is replaced by a fresh one with no notice at all. The old text is kept under an ".unread" key, which a player can't reach from the page.

### What else was tried, and held

- Sixty random reaches, opened by links and rowed by mouse, agreed on all 1,271 strokes with a model that was written for this review. So did their finishes and their flips, of which 11 were refused and one was cut short.
- Malformed, out-of-range, deeply nested and 900 KB links each got the sentence. Names with markup, line breaks, control characters and emoji did no harm, though a flip's name can end in half an emoji.
- With storage really full, or blocked, the page said so and played on. With it full, the draft outlasted two finished trials and a reload.
- Undo after Back spared another tab's edits. Keys didn't reach the game through a dialog, or from the Name field. A double press on Discard dropped nothing, by mouse or at six sizes of phone.
- With 18 birds and three boats, a hint took 0.7 s, or 2 s with the processor slowed four times. At 640 by 330, that reach's result and a name of 24 wide letters fitted, and so did long news of three families.

## 2027-01-08, a second review, at ccaa63b

The code is as it was for the review above, so its findings stand. This one looked at imprecise fingers, double presses, keyboards, small screens and the largest saves.

### Bugs

Each was seen in the built page, in Chromium with emulated touch. No real phone was tried.

**1. A tap that just misses a boat rows it, with no forecast.**

- Input: by touch at 360 by 740, go to Shepperton, where boat 1 is picked. Tap for boat 2, but land 5 pixels below it, in f4, where there's no arrow. Let the finger move 1 pixel sideways before it lifts.
- Right: boat 2 is picked, or nothing happens, and Strokes stays 0. Nothing was dragged, and no stroke was forecast beforehand. README.md gives only those two ways for a finger to row, and says that "a finger rows just what it pulls".
- Seen: boat 2 rows to f4, Strokes is 1, and the stroke is saved. That happened in 10 of 10 tries, and at 844 by 390 too. It happens up to 7 pixels from the boat, or 14 with a broad finger, where a square is 32. A finger that's perfectly still only picks the boat, and taps on arrows were always right. Undo takes the stroke back.

**2. On a narrow phone, the result's card collides with the buttons under the river.** This is minor.

- Input: by touch at 320 by 568, finish Sunbury by e4, f4, g4 and a hold.
- Right: "On to Shepperton" can be read and tapped anywhere, and Undo can be reached, as at 360 wide.
- Seen: the disabled Hold water is drawn over the word "On", and a tap there does nothing. The card hides all of Undo and Restart, so a finger can't take back the last stroke, and a tap where Undo was goes to Shepperton. Six of the twelve do this, and so does Eel Pie. At 344 wide, the card still hides most of Undo at Eel Pie.

### For the owner to decide

- **A slow double tap on Remove can answer its own question.** With five reaches at 412 by 915, "Remove it" appears over the right end of the third line's Remove. Two taps there, 300 ms or more apart, removed the reach for good. At 250 ms or less the second was ignored. The two buttons also overlap on one line at 360, 375 and 390 wide.
- **A trial that's finished on a full list isn't listed once there's room.** Finish one with 30 listed, and then remove a reach. The card still says "your list is full at 30 reaches", and "Back to the draft" drops the finish, so it has to be rowed again. Undo and the last stroke again does list it, but nothing says so.
- **Copy link passes on whatever follows "?" in the sender's address.** Open the page at `/?fbclid=SECRET`, as a link from a social site would, and the copied link has `?fbclid=SECRET` in it. README.md lists only the name, the river and the route.
- **The letter keys need a Latin layout.** On a Russian one, the W key doesn't hold water.

### What else was tried, and held

- About 3,000 random steps by mouse, touch and keys, among reaches, drafts, trials, dialogs and links, with the phone turned now and then, gave no panic. There were 148 reloads, and each one in an unfinished attempt or a draft brought back the same river.
- With 29 reaches of 18 birds and a mark of 60 listed, the page loaded in 0.4 s and flipped one in 0.3 s, or 2 s and 1 s with the processor slowed four times. Such a link has 1,700 characters. An attempt of 2,000 strokes resumed in 0.7 s.
- A double press on "Discard it" or "Row it again" didn't reach the button that took its place. Quick taps on squares, arrows and Undo were all taken. Holding Enter on the last stroke didn't skip the result.
- The keys went on working after the focused button was disabled or removed, and with capitals. Japanese composition and typing in the middle of a name worked.
- A link that arrived during a trial, or under Remove's question, was shown, and spared the draft and the list. Back and Forward didn't open it again. One with a full stop or a bracket stuck to its end got the sentence.
- A trial of 60 strokes was listed, and one of 61 wasn't. Two saved bests of 4,294,967,295 added up, and entries for unknown reaches were kept.
- Dark mode, forced colors while charting, and 568 by 320 were readable. From 360 to 412 wide, and at 667 by 375, no result of the twelve covered a button.
