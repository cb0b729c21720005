# Tacet

When thousands of singers at an Estonian song festival turn a page together, the audience hears it. Tacet helps a songbook's editor to prevent that. You enter the height of each line of music and how it ends. Tacet puts the page turns in rests and loud passages, keeps repeats on facing pages, and lists what it couldn't mend.

It's one web page with no server, written in Stet. To use it, run this and open http://127.0.0.1:8080.

    stet run --watch

It opens with a sample book, whose poems are real and whose heights, rests and marks are made up. Choose or add a song on the left, and enter its lines in the middle. The proof of the pages is on the right, with the report below it, and both follow each change. **Print the proof** gives every page at its real size, and then the report.

## An example

1. Open the **⋯** menu at the top right, and choose **New book**. It has one song of four lines, at 80 beats a minute, on B5 paper.
2. Click Line 1 in the list, type 110 in **Height (mm)**, and press Enter. Do the same for Lines 2, 3 and 4.
3. No two lines now fit on a page, so the song is on "pp. 2–5", with "1 to check". Between Lines 2 and 3, the list says "Turn to page 4 · Awkward". The report gives that turn as "3 → 4", with a rustle of 45%, since Line 2 ends "fairly loud, with no rest".
4. Click Line 2, type 3 in **Closing rest (beats)**, and press Enter. The pages stay the same, but the list now says "Turn to page 4 · In a rest", and the song has nothing to check.

## What's proved, and what's only tested

A *block* is a line of music, lyrics or a note. A *mark* (⊘) forbids a turn after a block, and a *tick* asks for a block to start a new page. A song is *flagged* if it's impossible to fit.

These are proved of every book, as the builder works it out. The claims are in the files named, in site/src/rules.

- **Lines stay whole and in order.** The songs are in order on consecutive pages, each block is on exactly one page, and no page is left out or given twice. (layout, edition)
- **No turn falls where a mark forbids it, unless the song is flagged.** That covers forward turns, turns back and jumps. (layout, rustle)
- **Every repeat that turns back, and every jump that turns ahead, is listed once with its exact pages,** its song, its two blocks and its leaves. So is every forward turn in the middle of a song, which is also given to its page's corner. Nothing else is listed. (repeats, jumps, detour_turns, forward_turns, findings, edition)
- **Each of those has the rustle that the rules give it,** and is called forbidden, awkward or "Nobody is singing" just when they say so. (rustle, report, findings)
- **No page overflows,** except one that has a single block, in a flagged song. Each block has its full height and the least gap, below the margin and the heading. (measure, spacing)
- **The builder doesn't give up.** Of the ways to break a song that start on the same page and leave only right pages blank, none has fewer forbidden turns, or as few and keeps more ticks, or does as well at both for a lower price. (galley, breaks, pricing, layout)
- **The prices favor rests, loud singing, and repeats and jumps in view.** A longer rest or louder singing never adds rustle. A turn is free just when it has no rustle and splits no repeat or jump. Within a song, one that splits none is cheaper than any that rustles more and, unless it rustles over 20%, than any that splits one. (rustle, pricing)
- **A ticked block starts a page or gets a warning,** and no other block gets that warning. Given the same first page, heights and forbidden points, ticks add no forbidden turn. (warnings, report, spacing, layout)
- **Every flagged song has all of its reasons in the report,** and no other song has any. (misfits, findings)
- **The singing order follows its five rules,** and working it out never hangs or fails. A song with no first ending, coda, To Coda or Fine has every line sung. Each of those four signs gets a warning just when it's never obeyed, and a line is said to be unsung just when it is. (singing, order, endings, warnings)
- **Trimming changes only heights, and deleting a block removes just that one.** Giving an opened book new ids changes nothing else. (advice, edits, book)

Two things are proved of the page itself, in app.stet and keeping.stet. It never asks the browser to print before its step that draws the pages has finished. It only replaces a book that's found to be untouched, or after a yes, and it saves first if that was the answer.

The proofs say that an answer is right, and not that there always is one, since some sums and positions are only checked as the page runs, and a check that failed would be an error. They take as given the sizes of paper and margins, how text wraps, how much each dynamic hides, and the names of songs and blocks.

These are only tested, many of them on random books against slow, plain models:

- The page shows and prints what the builder worked out, in the right words and order, with nothing cut off.
- Clicks, keys and typed numbers reach the book, and Undo, **Hear it** and the question before a book is replaced follow their rules. That includes telling whether a book is untouched.
- A book comes back from its file as it was, with distinct ids, and older books open.
- The whole book is the cheapest, and not just each song. Pages, spacing and turns are weighed as the rules say, and each leaf is paid for once.
- The count of forbidden turns comes to the leaves that a singer turns at marks, and a passage that's blamed really won't go on two pages.
- A tick changes no height, no forbidden point and no flag, and each run of unsung lines gets just one warning.
- The wrapping of text, the tips, the offer to trim, the counts beside each song and the figures for filled pages are right.

## The rules

### Pages and turns

- Page 1 is the title page, with the contents. The book lies open at an even page and the next odd one, so only going from a right page to a left one is a turn. Each song starts a new page, and a right page may be left blank.
- A turn takes 2 seconds. Its *rustle* is the share of that time that the closing rest doesn't cover, scaled by the dynamic, from 100% at *pp* to 5% at *ff*. Over 20% is awkward, and a forbidden turn is always called forbidden. A colored corner on the proof says how good each turn is.
- Lines are sung, and so are lyrics with **Sung to the music above** on. Notes and other lyrics aren't.
- A forward turn is judged by the nearest line above it, even between two verses. It has "Nobody is singing", and no rustle, only if its song has no line before it or nothing to sing after it.
- A turn back or a jump is judged in the same way by the line that it leaves, or for lyrics by the nearest line above, however many leaves turn. It never has "Nobody is singing", and isn't counted under "Awkward turns". It's listed if its ends aren't on the same or facing pages, once however often it's sung.
- The builder makes as few forbidden turns as it can, then keeps as many ticks as it can, and only then goes by price. That holds in a flagged song too, and whatever **Favor** says.
- Noisy turns, extra pages and uneven spacing each have a price, and **Favor** sets that of a page. Each leaf of a turn back or a jump has a fixed price, plus what its rustle would cost a forward turn.

### Marks and flags

- A mark forbids a forward turn between its block and the next. It reaches past any notes that follow, since they take no time, and past unsung lyrics if the song has more to sing. A mark on a note keeps it with the block below, so to forbid the turn above a note, mark the line.
- A mark on a line also forbids any repeat, D.C., D.S. or jump that leaves the line to turn. A mark on lyrics or a note forbids none of those. A forward turn inside such a repeat or jump is still judged by its own rest, dynamic and mark.
- A song's last block can only be marked if it's a line with a closing sign, a D.C. or a D.S. Any other mark that ends up there is hidden and ignored, until the block gets such a sign or another follows it.
- A forward turn at a mark counts as one forbidden turn, and so does each leaf of each forbidden turn back or jump. A line with both a closing sign and a D.C. or D.S. is left twice, and both count.
- A *passage* is a run of blocks that marks, marked repeats and marked jumps hold together. A song is flagged for each passage that has to have a turn in it, and the reason names the whole passage. It's also flagged for each block that's taller than a page, which gets a page to itself.

### Repeats and the singing order

A repeat goes back to the nearest opening sign, and a D.S. to the nearest segno. If there's none, it goes to the first line, as a D.C. does. Sung lyrics count as a repeat to the first line.

The choir starts at the first line. After each line, it obeys the first of these that applies:

1. It takes the line's closing sign, once only.
2. It takes the line's D.C. or D.S., once only.
3. It obeys the line's Fine or To Coda, if the latest D.C. or D.S. taken is below it. Fine ends the order. To Coda jumps to the first coda below that D.C. or D.S., if there's one.
4. It passes over a first ending that starts on the next line, if that ending's closing sign has been used. The ending runs to the nearest closing sign, on that line or below, and the choir jumps to the line after that, the second ending. That line must exist, and the repeat must begin above the first ending.
5. It sings on.

- The order has only lines. It's shown under the song's lines, as in "Sung: 1–5, 2–3, 6–8", and is printed unless the song runs straight through.
- Jumps come from the order, but repeats and turns count even among lines that are never sung.
- One To Coda makes two jumps if it's sung after two leaps that have different codas below them. A To Coda and a second ending between the same two lines are two jumps too. Each is listed, priced and counted.
- The bracket 2. is drawn, and the list says "second ending", only where rule 4 has a line to jump to. Otherwise the bracket 1. is over just the line that starts it.

### Ticks for new pages

- A block with **Starts a new page** ticked goes at the top of a page, on whichever side the builder chooses. The list says "new page", and the proof has a small blue page in the block's left margin, on screen and in print.
- The marks win, so a tick just after a mark puts the two blocks on facing pages if it can, and no reason for a flag blames a tick. A tick that *gives way* gets a warning. It stays set, with "new page" in the list but no sign on the proof, and works again as soon as it can.
- A song's first block isn't offered the tick. One that ends up there is hidden and ignored, until another block is put above it.
- A tick goes with its block when that's dragged. New blocks have none, and nor have books that were saved before there were ticks.

### The report

- The report lists the flagged songs, the warnings, the awkward turns, the repeats that turn back and the jumps that turn ahead. Each reason for a flag, and each of the others, is one thing to check. Its figures "if pages were just filled" ignore the ticks.
- There's a *warning* for each first ending, coda, To Coda and Fine that's never obeyed, for each run of lines that's never sung, and last for each tick that gives way. A warning flags nothing.
- There's a *tip* for an opening sign that no line closes, and for a D.S. with no segno. Tips are shown under the song's lines after its warnings, and aren't printed or counted.
- If lines up to 8 mm shorter would leave the chosen song less to check, and the rest of the book no more, the page offers to trim them. The offer reckons with the ticks, and leaves them on.
- The three lists of turns are tables in a window of 1440 pixels. Where the pane is too narrow for a table, each row is a card.

### Editing

- A click on a block, in the list or on the proof, opens its fields. The songs scroll by themselves, so **Add a song**, the paper and **Favor** stay just below them.
- A number takes effect at Enter, or when its field is left. If a click leaves it, the number is entered first, and the click acts on what was under the pointer at the press. The pages move only after the release.
- A number is *refused* if it's out of range, isn't written as a whole number, or is left empty. It stays in its field after Enter. Leaving the field, Undo, Redo, Save and printing all drop it, and the field then shows the book's number. A notice names the field, unless it was empty and has only been left.
- **Hear it** plays a rough imitation of the next turn. The proof turns with it, unless a key, a mouse button or a finger has been pressed since. In that case the sound plays on, and nothing moves.

### Undo and files

- Ctrl+Z, Ctrl+Shift+Z and Undo in the browser's menus do what the Undo and Redo buttons do, whichever field has the focus, and nothing behind a dialog.
- A number that's still being typed is the latest change, so it's what Undo takes back. A refused one counts for as long as it's in its field, and the Undo button is on for it. Taking that back leaves the book, the chosen song and block, and the steps of Undo and Redo as they were, so Redo doesn't bring it back. Redo and Save drop it, and then act.
- The book is kept in the browser. **Save** and **Open** use a JSON file.
- **New book**, **Sample book** and **Open** ask before they replace a book. The question gives its title and its number of songs, and offers to save it to a file first, to replace it, or to cancel. Escape and a stray Enter cancel. Until it's answered, and after a cancel, the book, the browser's copy and Undo stay as they were.
- Nothing is asked if the book has no songs, or is just as New book or Sample book made it, or if the file isn't a songbook.

## Known limits

**Work can be lost in these ways.**

- If the browser has no room for the book, the page says so only once. Later edits then go unsaved without a word, nothing is asked on leaving, and a reload loses them.
- Undo goes back 200 steps, and each press of an arrow key in a number's field is one. Its steps are forgotten when the page is reloaded or closed, or when another tab changes the book. It brings back a replaced book only within those limits, though the notice doesn't give them all.
- The page can't tell whether the browser went on to keep a file that it saved.

**A choir may read some songs differently.**

- A forward turn is judged, priced and listed even where the choir never makes it, as from a D.C. to the coda below it, or from a first ending to the second. So it can be called awkward, and a mark on that line can flag the song.
- No mark forbids turning back to the music for a verse, even one on the line just above that verse.
- A second closing sign with no opening of its own goes back where the first one does. Sung lyrics go back to the first line even under a second tune.
- Turns between verses that have no music above them aren't judged, though they can be forbidden.
- A turn between two songs is silent and can't be forbidden. If two run straight on, enter them as one song.

**The page has some rough edges.**

- A block that's taller than a page runs over the margin, and is cut off at the paper's edge. The reason doesn't say that words are missing, so split long lyrics into several blocks.
- The contents shrink to stay on the title page. With sixty songs on B5, their type is under 5 points.
- The offer to trim says "each line", but a line that would go under 12 mm is left as it is.
- If the Lines pane is dragged shut, only its divider opens it again. Until then a click on the proof shows no fields, and **Add a song** keeps the focus, so each space that's typed adds another song.
- The browser's menus only offer Undo once something has been typed.

**Some things haven't been checked.**

- Stet's pages are experimental, and this one has only been tried in Chromium. Undo in the browser's menus has only been tried by hand, and the largest file that's tested is 12 MB.
- The figures for rustle are a judgment, and weren't measured at a festival. Text is wrapped by an estimate of the letters' widths.
- The timing of the sound is tested, but nobody has listened to it.

## The code

    stet test           # most of the page's tests need Chromium
    stet test --scripts # also drives a whole Chromium, with Python
    stet prove
    stet release        # writes the site to site/dist

site/src/rules has no vars or views. A `Song` (book.stet) is measured and priced into a `Galley` (pricing.stet), cut into pages by dynamic programming (breaks.stet), and reported on (report.stet). A repeat or a jump is a `Detour`, and a reason for a flag is a `Misfit`. edition.stet gathers the songs, findings.stet makes the rows, and wording.stet has their words.

Three files in site/src have the page's state, and editor/, proof/, findings/ and sound/ show it.

- desk.stet has the book as it now is, Undo and the commands. A new command calls `desk.change` to edit the book, or `shown.update` to choose something or turn the pages.
- shown.stet has the layout on screen, which waits while a press is under way, and what's chosen and open.
- entry.stet has what's being typed or pressed. A command that uses the whole book, as Save does, begins with `await entry.finish_number()`.

Most tests are beside the file that they test, and the page tests share helpers.tests. In rules/, examples.tests writes songs by hand, drafts.tests draws them at random, and singer.tests and pagings.tests are the models. Keep the models and the spec functions apart from the code that they check, however alike they look.

The page uses Stet's look, panes, sortable, data_table, zoomable, undo, uploads, icons, dialog, menus, tabs, toasts, tooltips and shortcuts. It leaves two that might fit. The list of lines isn't a data_table grid, since its rows are dragged and open into different fields. The printed report is in plain lists, since it's only drawn as printing starts, and has nothing to sort.
