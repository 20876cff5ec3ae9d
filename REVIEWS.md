# Reviews

## 2027-01-08, at 6e9d83c

### Bugs

Each was seen in the built page, in Chromium.

**1. Links that are opened together lose reaches, without a word.**

- Input: copy the links to two different reaches. In a browser with nothing saved, open both at once, each in a new tab, as "Open all" on a folder of bookmarks would.
- Right: both are listed, and each tab shows its own. README.md says of a link, "Opening it lists the reach and shows it".
- Seen: only one is listed. The other tab shows Sunbury with no sentence, and its link has left the address, so a reload doesn't bring it back. That happened in 10 of 10 tries with two links, with three, and with three on a list of 20. Links that were opened 100 ms or more apart lost nothing.

**2. An old Discard question can take a newer draft.**

- Input: in tab A, press Chart a reach, make j2 bank and press Discard. Leave the question open, and go to another page in that tab. In tab B, press Chart a reach and discard that draft. Start another, put a Clover adult on a2, and name it "Second". In A, press Back, and then "Discard it".
- Right: A has no question when it comes back, and "Second" is kept. README.md says, "Discard's question goes away if another tab drops the draft."
- Seen: the question is still open, and the yes drops "Second" in both tabs, for good. The same happens if A stays on the page but the browser freezes it meanwhile, as it may a tab in the background.

**3. One tab can pull another out of its game and into charting.** This is minor.

- Input: in tab A, press Chart a reach, and go to another page. In tab B, press Chart a reach and discard the draft. In A, open the game again by its address, and row to e4. In B, press Chart a reach.
- Right: A stays at Sunbury, since nobody asked to chart there. README.md has two tabs each rowing as they like.
- Seen: A's game is replaced by "Your draft".

### For the owner to decide

These look deliberate, but could hurt a player.

- **Flip refuses many ordinary reaches,** though the ticket expects none to be refused. Of 109 reaches made by adding one cygnet to one of the first four, each with a shortest route as its mark, 27 have a flipped route that doesn't finish. For one, chart Shepperton with an Alder cygnet at h3, and finish it by boat 1 to d4 and e4, boat 2 to f4 and g4, and a hold. Flip refuses it, yet its flip can be finished in five strokes too: 1 to d3, 2 to f3, 1 to e3, 2 to g3, and a hold. At least 22 of the 27 can be finished upside down. Should Flip offer these as a trial?
- **Beating a flip's mark can stop it from flipping back,** against the rule that flipping a flipped reach gives the original again. Chart Sunbury with an Alder cygnet at d1. Finish it by three holds, e4, a hold, f4, g4 and a hold, and flip it. Finish the flip by e3, e4, f4, a hold, f3, g3 and a hold. Remove the original, and Flip refuses to bring it back.
- **"Row it again" after a trial can wipe an older attempt.** Leave Eel Pie at 3 strokes, chart from it, change nothing, and finish the trial. Press "Row it again", and Eel Pie is saved at 0 strokes, with no question. The charting ticket says that a reach which arrives again keeps its unfinished attempt.
- **Leaving a trial loses its strokes, with no question and no Undo.** "Charting" sits beside Restart, so one slip of a finger can lose up to 60 strokes.
- **A save that's cut short loses all of it.** With the last five characters off a saved list of 20, none is listed, though the list does show its notice. A draft that's cut short is replaced by a fresh one with no notice at all. The old text is kept under an ".unread" key, which a player can't reach from the page.

### What else was tried, and held

- Sixty random reaches, opened by links and rowed by mouse, agreed on all 1,271 strokes with a model that was written for this review. So did their finishes and their flips, of which 11 were refused and one was cut short.
- Malformed, out-of-range, deeply nested and 900 KB links each got the sentence. Names with markup, line breaks, control characters and emoji did no harm, though a flip's name can end in half an emoji.
- With storage really full, or blocked, the page said so and played on. With it full, the draft outlasted two finished trials and a reload.
- Undo after Back spared another tab's edits. Keys didn't reach the game through a dialog, or from the Name field. A double press on Discard dropped nothing, by mouse or at six sizes of phone.
- With 18 birds and three boats, a hint took 0.7 s, or 2 s with the processor slowed four times. At 640 by 330, that reach's result and a name of 24 wide letters fitted, and so did long news of three families.
