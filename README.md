# Tacet

When thousands of singers at an Estonian song festival turn a page together, the audience hears it. Tacet is a songbook builder that puts the turns in rests and loud passages, keeps repeats on facing pages, and lists what it couldn't mend.

It's one web page with no server, written in Stet. Stet's pages are experimental, and this one has only been tried in Chromium.

    stet run --watch    # serves it at http://127.0.0.1:8080
    stet test           # most of the page's tests need Chromium
    stet test --scripts # also drives a whole Chromium, with Python
    stet prove
    stet release        # writes the site to site/dist

## Using it

It opens with a sample book. The poems are real, and the heights, rests and marks are made up.

1. Choose a song or add one, and add its lines, lyrics and notes. Click a line, in the list or on the proof, to enter its height, closing rest, dynamic, repeat marks, endings and codas, or to have it start a new page. Press ⊘ to forbid a turn after it.
2. The book is laid out again at each change. A colored corner says how good each turn is, and **Hear it** plays a rough imitation of that turn. The proof turns with it, unless a key, a mouse button or a finger has been pressed since. The sound then plays on, and nothing moves.
3. Below the proof are the songs that are impossible to fit, the warnings, the awkward turns, the repeats that turn back, and the jumps that turn ahead. The three lists are tables in a window of 1440 pixels. Where the pane is too narrow for a table, each row is a card, so that nothing is cut off. If lines up to 8 mm shorter would leave the chosen song less to check, and the rest of the book no more, the page offers to trim them. The offer says "each line", but a line that would go under 12 mm is left as it is.
4. **Print the proof** gives every page at its real size, and then the report.

A number takes effect at Enter, or when its field is left. If a click leaves it, the number is entered first, and the click acts on what was under the pointer at the press. The pages move only after the release.

A number is refused if it's out of range, isn't written as a whole number, or is left empty. It stays in its field after Enter, and is dropped when the field is left, which then shows the book's number again. Undo, Redo, Save and printing drop it too, so after those every field shows what's in the book. A notice names the field, unless it was empty and has only been left.

The songs scroll by themselves, so **Add a song**, the paper and **Favor** stay just below them, however long the book is. If the Lines pane is dragged shut, only its divider opens it again. Until then a click on the proof shows no fields, and **Add a song** keeps the focus, so each space that's typed adds another song.

The book is kept in the browser. If the browser has no room for it, the page says so only once. Later edits then go unsaved without a word, nothing is asked on leaving, and a reload loses them. **Save** and **Open** use a JSON file.

Undo goes back 200 steps, and each press of an arrow key in a number's field is one. It brings back a book that was replaced, but only within those 200, though the notice doesn't say so. Its steps are forgotten when the page is reloaded or closed, or when another tab changes the book.

Ctrl+Z and Ctrl+Shift+Z do what the Undo and Redo buttons do, whichever field has the focus, and nothing behind a dialog. A number that's still being typed is entered first, so it's what Undo takes back. Undo in the browser's own menus is the book's Undo too, but the browser only offers it once something has been typed.

A number that would be refused is the latest change for as long as it's in its field, even after Enter. Undo takes back just that, and its button is on for it. The book, the chosen song and block, and the steps of Undo and Redo stay as they were, so Redo doesn't bring the number back. Redo and Save drop it, and then redo or save. Once it has been dropped, as by Tab, it's no step of Undo.

**New book**, **Sample book** and **Open** ask before they replace a book. The question gives its title and its number of songs, and offers to save it to a file first, to replace it, or to cancel. Escape cancels, and so does a stray Enter. Until it's answered, and after a cancel, the book, the browser's copy and Undo stay as they were. Nothing is asked if the book has no songs, or is just as New book or Sample book made it, or if the file isn't a songbook.

## The singing order

A line can start a first ending or the coda, and **Then** can be D.C., D.S., To Coda or Fine. The choir starts at the first line. After each line, it obeys the first of these that applies:

1. The line's closing sign, once only.
2. Its D.C. or D.S., once only.
3. Its Fine or To Coda, if the latest D.C. or D.S. taken is below it. Fine ends the order. To Coda jumps to the first coda below that D.C. or D.S., if there's one.
4. A first ending that starts on the next line, if its closing sign has been used. The ending runs to the nearest closing sign, on that line or below, and the choir jumps to the line after that, the second ending. That line must exist, and the repeat must begin above the first ending.
5. Sing on.

The order has only lines, and passes over lyrics and notes. It's shown under the song's lines, as in "Sung: 1–5, 2–3, 6–8", and is in the printed report unless the song runs straight through.

- There's a warning for each first ending, coda, To Coda and Fine that's never obeyed, and for each run of lines that's never sung. Warnings flag nothing. Turns and repeats among unsung lines still count.
- A jump is listed if its lines aren't on the same or facing pages, once however often it's sung. Each listed jump and each warning is one thing to check.
- A jump or a turn back is judged like a forward turn, by the rest and the dynamic of the line that it leaves, however many leaves turn. Lyrics use the nearest line above. None is called "Nobody is singing", and none is counted under "Awkward turns".
- To the builder, each leaf of a jump or a turn back has a fixed price, plus what its rustle would cost a forward turn.

## Starting a new page

A line, lyrics or a note with **Starts a new page** ticked goes at the top of a page, left or right, if the no-turn marks allow. The builder chooses the side, the other breaks and any blank pages by its usual prices, and the short page above is spaced and priced like any other. The list says "new page", and the proof has a small page in blue pencil in the block's left margin, on screen and in print.

- A turn that comes of a tick is judged and listed like any other, and so are repeats and jumps across it.
- A song's first block isn't offered the tick. One that ends up there is hidden and ignored, until another block is put above it.
- The tick goes with its block when that's dragged, and a new block has none. Older books open with no ticks.
- The figures "if pages were just filled" ignore the ticks. The offer to trim lines reckons with them, and leaves them on.
- A tick on the block after a no-turn mark puts the two on facing pages, if it can.
- The marks win. The builder makes as few forbidden turns as it could with no ticks at all. Then it keeps as many ticks as it can, and only then goes by price, whatever **Favor** says. That holds in a flagged song too, and no reason for a flag blames a tick.
- A tick that gives way gets a warning, such as "Line 2's new page gives way to a no-turn mark." It's shown and printed after the song's other warnings, is one thing to check, and flags nothing. The tick stays set, with "new page" in the list, and works again as soon as it can. Until then the proof doesn't draw its sign.

## The rules, and what's proved

These are proved of every book, as the builder works it out. Showing and printing its answers is only tested. A block is a line of music, lyrics or a note, and a mark is a no-turn mark. The claims are in site/src/rules, in the files named.

- **Lines stay whole and in order.** Every song is in the book, in order, on consecutive pages. Each block is on exactly one page, in order, and no page is left out of the proof or given twice. (layout.stet, edition.stet)
- **A block that's ticked for a new page is at the top of one, or else its song's report has a warning for it,** even in a flagged song. No other block gets that warning. (report.stet, spacing.stet)
- **No turn falls at a point marked forbidden, unless the song is flagged as impossible to fit.** That covers a forward turn anywhere from a mark to the next thing that's sung in its song, and a repeat, D.C., D.S. or jump that leaves a marked line. It doesn't cover turning back to the music for a verse, which no mark forbids, even on the line just above that verse. (layout.stet, rustle.stet)
- **No page overflows, unless its song is flagged,** and then only a page with a single block. Each block gets its full height, below the top margin and the heading, and blocks keep the least gap between them. (measure.stet, spacing.stet)
- **The builder doesn't give up.** A song has a forbidden turn only if every way to break it has one. No other way has fewer, or as few and keeps more ticks, or does as well at both for a lower price. This compares all the ways that start on the same page and leave only right pages blank, whether or not they keep the ticks. A turn counts once if it's at a mark, and once for each marked repeat or jump that goes over it. (galley.stet, breaks.stet, pricing.stet, layout.stet)
- **No tick causes a forbidden turn.** From the same page, and with the same heights and the same turns forbidden, a song has as few with its ticks as with none. That ticking a block changes neither of those, and so changes no flag, is only tested. (layout.stet)
- **Every flagged song has a reason in the report, and no other song has.** There's one for each block that's taller than a page, and one for each passage that marks hold together but that has a turn in it. (report.stet, findings.stet)
- **The singing order follows the five rules above,** and working it out never hangs or fails. A song with no first ending, coda, To Coda or Fine has every line in its order. (singing.stet, order.stet, endings.stet)
- **No line drops out of a song without a warning,** and no line that's sung is said to be unsung. A first ending, coda, To Coda or Fine gets a warning if it's never obeyed, and only then. (warnings.stet)
- **Every repeat that needs a turn back, and every jump that needs a turn ahead, is listed with its exact pages.** Each is there once, with its song, its two blocks and the leaves to turn, and nothing else is listed. Repeats go back as "Where the brief was silent" says, and jumps come from the singing order. (repeats.stet, jumps.stet, report.stet, findings.stet)
- **A jump or a turn back has the rustle of the line that it leaves,** or for lyrics, of the nearest line above. It's called forbidden if it leaves a marked line, and otherwise awkward if it rustles more than 20%. No other is called either, and none is called "Nobody is singing". (rustle.stet, findings.stet)
- **Every forward turn in the middle of a song is listed, with its page and its rustle,** and no other turn is. It's called forbidden if it falls at a mark, and otherwise awkward if it rustles more than 20%. No other is called either. The corner of a right page is given the turn that follows that page. (rustle.stet, findings.stet, edition.stet)
- **No turn is called "Nobody is singing" when music comes before it and its song still has something to sing.** Such a turn is judged by the nearest line above it. (rustle.stet, report.stet)
- **The prices favor rests, loud passages, and repeats and jumps in view.** A longer rest or louder singing never gives a turn more rustle. A turn is free if it has no rustle and splits no repeat or jump, and only then. Within a song, a turn that splits none is cheaper than any that rustles more. If it rustles 20% or less, it's also cheaper than any that splits one. (rustle.stet, pricing.stet)
- **Trimming a song changes only its lines' heights,** and deleting a block removes just that one. When an opened book is given new ids, nothing else in it changes. (advice.stet, edits.stet, book.stet)

Two things are proved of the page itself. **The page never asks the browser to print before its step that draws the pages has finished.** That this step draws them all, and the report, is only tested. (app.stet)

**New book, Sample book and Open only replace a book that's found to be untouched, or once the question has been answered with a yes.** If the answer is to save first, the save comes first. Telling whether a book is untouched, which button or key gives which answer, and what goes in the file are only tested. The page can't tell whether the browser went on to keep that file. (app.stet, keeping.stet)

The proofs stop in these places:

- They're about the book as it's stored, and the positions and rows that come of it. They don't say that a click or a typed number reaches the book, or that the page draws or prints the answer.
- They say that an answer is right, and not that there always is one. Sums and positions that the compiler couldn't prove safe are checked as the page runs, and a check that failed would be an error.
- They take as given the sizes of the paper and its margins, how text is wrapped into rows, how much each dynamic hides, and the names of songs and kinds of block.

These are only tested:

- Everything on the screen and on paper: that the proof, its brackets and signs, the flags and the tables show what the builder worked out, and the editor's fields, Undo, saving and files. Twenty-four random books, eight of them with ticks for new pages, are printed and read back against the brief's three rules. Those print as the browser's own Print does. test/print_preview.py clicks **Print the proof** four times, and counts the pages in Chromium's preview.
- That a click or a tap after a typed number does what it would have done after Enter. Each of the four numbers is tried with ten things to click. That the notice of a refused number takes no click away is tried with five, and test/steady_toolbar.py tries Redo in a browser that has scrollbars.
- That the keys for Undo and Redo do what the buttons do, in each field. Undo in the browser's own menus has only been tried by hand.
- That the fields show the book after Undo, Redo and Save, and that the last two give a notice of a number that they drop. Each of the four numbers is tried with six kinds of mistake.
- That Undo takes back only the last thing that was done, even if that's a refused number. Random sessions of marks, numbers and mistakes are compared with a model, by the keys, a mouse and a finger.
- That **Hear it** moves nothing after a click or a key.
- How text is wrapped, which comes from an estimate of the letters' widths, and that staves and text stay inside their frames in a real font.
- The rows and the words that give the singing order and the warnings, and that each run of unsung lines gets just one warning. Random songs are compared with a model that sings a line at a time.
- The order of the rows of turns, turns back and jumps, the words that describe a turn or give a reason, and that a passage which is blamed really won't go on two pages. All but the words for a turn are tried on random books, against plain models.
- That the builder's count of forbidden turns comes to the leaves that a singer turns at marks. Random songs are compared with every way to page them, from either side, and so are the ticks that it keeps.
- That the builder pays for each leaf of a jump or a turn back, and for its rustle, exactly once.
- How a page, its spacing and a turn are weighed against each other, and that the whole book is the cheapest, and not just each song. Small books are compared with every possible layout, with ticks for new pages and without, at the same prices.
- That a book reads back from its file as it was, and that its ids end up distinct. The sample is opened as it was saved before there were codas, and before there were ticks for new pages. The largest file that's tried is 12 MB.
- That all three lists show all of every row, with page numbers of four digits, in windows from 390 to 1700 pixels wide, and that they're tables at 1440.
- The advice, which is compared with every trim of small books, the counts beside each song, and the comparison with filled pages, which ignores the ticks.

The timing of the sound is tested, but nobody has listened to it. The figures for rustle are a judgment, and weren't measured at a festival.

## Where the brief was silent

- Page 1 is the title page, and the book lies open at an even page and the next odd one. Only going from a right page to a left one is a turn. Each song starts a new page, and a right page may be left blank.
- The contents are on the title page, and shrink to stay there. With sixty songs on B5, their type is under 5 points.
- Songs don't run straight on, so a turn between two songs is silent and can't be forbidden. Enter such a pair as one song.
- A turn takes 2 seconds. Its rustle is the share of that time that the closing rest doesn't cover, scaled by the dynamic, from 100% at *pp* to 5% at *ff*. Over 20% is awkward.
- A turn has "Nobody is singing", and no rustle, only if its song has no line of music before it, or nothing left to sing after it. Lines are sung, and so are lyrics with **Sung to the music above** ticked. Notes and other lyrics aren't. Every other turn is judged by the closing rest and the dynamic of the nearest line above it, even between two verses, or before a note that has a verse after it. A forbidden turn is always called forbidden.
- With no music above them, turns between verses aren't judged, even with **Sung to the music above** ticked. They can still be forbidden.
- Noisy turns, turns back, extra pages and uneven spacing each have a price, and **Favor** sets the price of a page. No saving ever pays for a forbidden turn.
- A no-turn mark is for the point between two blocks of one song, and reaches past any notes that follow, since they take no time. It reaches past lyrics that aren't sung too, such as a translation, if the song has more to sing. A song's last block has no such point, so it can only be marked if it's a line that closes a repeat, or has a D.C. or D.S. Any other mark that ends up there is hidden and ignored, until the block gets such a sign or another follows it.
- A mark on a note keeps it with the block below. To forbid the turn above the note, mark the line.
- A mark on a line that closes a repeat, or has a D.C. or D.S., also forbids turning back from it. A mark on a line that a jump leaves forbids that jump to turn. The line and the one that it goes to have to be on the same or facing pages. A mark on lyrics or a note forbids no turn back, and no jump.
- Where the marks can't all be kept, the song is flagged, and the reason names the whole passage that its marks, marked repeats and marked jumps hold together. The builder then makes as few forbidden turns as it can, whatever **Favor** says. A forward turn at a mark counts as one, and so does each leaf of each forbidden turn back or jump. A line with both a closing sign and a D.C. or D.S. is left twice, and both count.
- A forward turn is judged, priced and listed even where the choir never makes it, as from a D.C. to the coda below it, or from a first ending to the second. So it can be called awkward, and a mark on that line can flag the song.
- A forward turn inside a marked repeat or jump is judged by its own rest, dynamic and mark, even if the turn back or the jump is forbidden.
- A repeat goes back to the nearest opening sign, and a D.S. to the nearest segno. If there's none, it goes to the first line, as a D.C. does. So a second closing sign with no opening of its own goes where the first one does. Lyrics that are sung to the music above count as a repeat to the song's first line, even under a second tune.
- The bracket 2. is drawn, and the list says "second ending", only where rule 4 has a line to jump to. Otherwise the bracket 1. is over just the line that's ticked.
- One To Coda can make two jumps, if it's sung after two leaps that have different codas below them. A To Coda and a second ending between the same two lines are two jumps too. Each is listed and priced, and counts if it's forbidden.
- The tips about an opening sign that no line closes, and about a D.S. with no segno, aren't among the warnings. They aren't printed, or counted as things to check.
- A block that's taller than a page also flags its song. It gets a page to itself and runs over the margin, and whatever passes the paper's edge is cut off. The reason doesn't say that words are missing, so split long lyrics into several blocks.

## The code

site/src/rules has no vars or views. A `Song` (book.stet) is measured and priced into a `Galley` (pricing.stet), cut into pages by dynamic programming (breaks.stet), and reported on (report.stet). A repeat or a jump is a `Detour` (detour.stet), and the jumps come from the singing order (order.stet). edition.stet gathers the songs, and findings.stet makes the rows. desk.stet has the state, and editor/, proof/, findings/ and sound/ show it.

The page uses Stet's look, panes, sortable, data_table, zoomable, undo, uploads, icons, dialog, menus, tabs, toasts, tooltips and shortcuts. It leaves two that might fit. The list of lines isn't a data_table grid, since its rows are dragged and open into different fields. The printed report is in plain lists, since it's only drawn as printing starts, and has nothing to sort.
