# Reviews

## 2027-01-09, at f128a67

I drove the site from `stet build` in Chromium 156, with real mouse and key events, in a window of 1440 × 900.

- **The rules held.** I read the printout of 400 random books (1,206 songs, with ticks, marks, endings and codas, on every paper) against a model written from README.md. The order of the blocks, the ticks, the marks, the singing order, and the rows for 609 awkward turns, 1,185 turns back and 171 jumps all agreed.
- **So did the rest that I tried:** the browser's own printing on all four papers, Undo by its keys, dragging with a number half entered, two tabs, a file with a byte order mark, and scrolling through lists of 260 rows at 390, 1200 and 1440 pixels. With 450 songs, a keystroke takes 0.3 s.

### Bugs, worst first

**1. Print the proof gives one blank page.**

- Input: load the page, with the sample book, and click **Print the proof**.
- Right: 20 pages, which are the book's 19 and the report. README.md says that the button "gives every page at its real size, and then the report".
- Seen: the print preview says "1 page", and that page is empty. Cancelling and clicking again gives the 20 pages, a third click gives the blank page, and a fourth the 20. Ctrl+P on a fresh page gives the 20.
- To see it without a screen, start Chromium with `--ozone-platform=headless` in place of `--headless`, which has no print preview, and look at its `chrome://print` target.

**2. A click is lost, or opens the wrong line, when it follows a typed height that moves a page break.**

- Input: choose **New book** and open Line 4. Type 70 in **Height (mm)**, and without pressing Enter or Tab, click the middle of the box **Closes a repeat**.
- Right: the line is 70 mm and closes a repeat. With 50, which moves no break, the same click does tick the box.
- Seen: the line is 70 mm, the box stays empty, and nothing is said. So the book lacks a repeat that the editor believes is in it. **Starts a new page** and **Delete Line 4** are lost in the same way. So is a no-turn mark: in a new book, type 120 for Line 3 and click its ⊘.
- On the proof: take a song of six *pp* lines of 60 mm, each with 4 beats of rest at tempo 60, and then a song of two lines of 30 mm. Type 77 for Line 2, and click Line 5 on the proof. Line 4 opens.

### For the owner to decide

Each of these was seen, and may be meant. README.md gives the rules behind the first six.

1. **The choir can turn back for a verse straight after a no-turn mark, with no flag.** At tempo 60 on B5, enter a song of one 40 mm line. Then enter one of five *pp* lines of 60 mm and a verse that's sung to them. Give the first four lines 4 beats of rest, and mark the fifth, which has none. With "Fewer pages" the song is on pages 3–4, and the verse turns back from 4 to 3, "Awkward", 100%. Pages 4–5 would avoid that, and are chosen if the marked line also closes a repeat. The help says that a mark forbids a turn "to the next thing that's sung". Should a mark on the line above a verse forbid that verse's turn back?
2. **A turn back can be listed that the choir wouldn't make.** Take eight lines of 60 mm. If Lines 1–2 are a repeat, and Line 8 closes another with no opening sign, it goes back to Line 1, from page 4 to page 2, and the order is "1–2, 1–8, 1–8". Many singers would go back to Line 3, and there's no tip. Likewise, a verse under a second tune that's on its own page is listed as turning back to Line 1. README.md advises entering two songs that run on as one, which makes just that case.
3. **Another tab can make a replaced book unrecoverable.** With two tabs open, choose **New book** and **Replace** in one. It says "Until you reload or close this page, Undo brings back the book that you had". Type a letter in the other tab's song title, and neither tab can bring that book back.
4. **Long lyrics are cut off.** Of 44 rows in one block on B5, the last five aren't on any page. The song is flagged, but the reason doesn't say that words are missing, or suggest splitting the block.
5. **The contents of a festival's book can hardly be read.** With 60 songs on B5, they're one column of type under 5 points, with most of the page's width empty.
6. **Ticks win over marks.** Two ticks inside one marked passage give a forbidden turn and a flag, with a reason that names them. This is README.md's open question.
7. **A full browser is reported only once.** After "Your changes couldn't be saved on this device" is dismissed, later edits go unsaved without a word, and nothing is asked on leaving. I added three songs, and a reload lost them all.
8. **A number that's refused is dropped with no message.** A height of 52.5 or 250, or a rest of 1.5 beats, goes back to its old value when the field is left. The only sign is a red border while it's being typed.
9. **The offer to trim says "each line" when it means most.** With lines of 200 and 14 mm, it offers "each line 4 mm shorter", and gives 196 and 14.

## 2027-01-09, a second look, at 8ff484d

The code is as it was above, so those two bugs stand. I drove the site from `stet build` in Chromium, at 1440 × 900, and looked where that review didn't.

- **Editing held.** I made 481 random edits to the sample, in 14 runs. After each run, the lists, the report and the open pages matched a fresh load of the same book, each row of the report opened its own line, and the Undo and Redo buttons went through every step exactly.
- **So did the rest that I tried:** going Back to a page whose book another tab had changed, a frozen tab, closing a tab with a number half typed, blocked storage, a damaged save, files that are empty, cut short, doubled or out of range, dead keys, Cyrillic and Hebrew text, sorting the table of turns, clicking a zoomed proof, and tapping at 390 pixels. The browser's own printing gave 20 pages in dark mode, when zoomed, and with the help or the menu open. In one song of 1,000 lines, a keystroke takes 0.15 s.

### Bugs, worst first

**1. Ctrl+Z after adding a line keeps the line, and erases earlier typing in other fields.**

- Input: click **Add a song** and type "Koit". Click **Credit** and type "Kuhlbars". Click Line 1's ⊘, click **+ Line**, and press Ctrl+Z.
- Right: the new line goes, and nothing else changes, as with the Undo button. The help gives Ctrl+Z as Undo, and adding the line was the latest change.
- Seen: the line stays, and the credit is erased. A second Ctrl+Z erases the song's title. The line and the mark, which both came later, are still there. The erasures are saved as new edits, so Redo is off, though the Undo button reverses them.
- It reaches the book's title too. In the sample, type "Tartu 2027" over the title, choose the third song, add a line and press Ctrl+Z. The line stays, the book is called "T", and the proof goes to the title page. Ctrl+Z after **Add a song** cuts the title in the same way, and keeps the song. With no earlier typing, Ctrl+Z after **+ Line** does nothing.

**2. Hear it can change the song under the editor's hands, and the rest of what's typed is lost.**

- Input: on B5 at tempo 60, enter a song of two 30 mm lines, which is on page 2. Enter a second of six 60 mm lines, each with 4 beats of rest, which is on pages 3–4. With the first song chosen, click **Hear it**. While it plays, open Line 2 and type "Mu isamaa on minu arm" in **Words**, at about six letters a second.
- Right: the line has those words, and its field stays open while it's being typed in.
- Seen: 2.4 s after the click, the editor switches to the second song. The line's words are "Mu isama", and the other keys go nowhere.

### For the owner to decide

Each of these was seen, and may be meant.

1. **A turn that the choir never makes is listed as awkward, and can flag a song.** At tempo 60 on B5, enter seven *pp* lines of 60 mm, each with 4 beats of rest but for Line 6, which has none. Give Line 2 To Coda and Line 6 a D.C., and let Line 7 start the coda. The order is "1–6, 1–2, 7", so nobody goes from Line 6 to Line 7. The only turn made is the jump from Line 2, which is listed as "In a rest". Yet the report also has 3 → 4, after Line 6, as "Awkward", 100%. Mark Line 6, to keep its D.C. in view, and the song is "impossible to fit", though that D.C. is in view. The same happens between a first ending and its second, where Line 6 starts the first ending and closes the repeat. This follows README.md, and it can happen at any coda after a D.C., and at any second ending. Should a forward turn count only where the singing order goes straight across it?
2. **Ctrl+Z in a number's field changes the field and not the book.** Type 70 over a height of 40, press Enter, and then Ctrl+Z. The field says 40, and the line is still 70 mm until the field is left.
3. **With the Lines pane dragged shut, nothing opens it again but its divider.** A click on a line of the proof shows no fields. After **Add a song**, typing the title "Ta lendab mesipuu poole" leaves four untitled songs, one for the click and one for each space.
4. **A replaced book can be lost without a reload.** The notice says "Until you reload or close this page, Undo brings back the book that you had", but Undo keeps 200 steps, and each press of an arrow key in a number's field is one. After 220 of those, the book couldn't be brought back.
