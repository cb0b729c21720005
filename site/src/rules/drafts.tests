// Books with every kind of block and mark, for generated tests, and what a singer would make of
// them. Nothing here calls the builder's own code.
import random
import ./book { Block, Book, Dynamic, Format, Leap, Line, Song }

// Some blocks share a page, and some are too tall for one.
type Bulk = small | medium | large | huge

data Signs {
  opens: Bool = false,
  closes: Bool = false,
  has_segno: Bool = false,
  leap: Leap = :onward,
  first_ending: Bool = false,
  coda: Bool = false,
}

type Sort = line(Signs) | plain_line | lyrics(is_sung: Bool) | remark
type Rest = Int where 0 <= it <= 3

pub data Draft {
  sort: Sort,
  bulk: Bulk,
  is_marked: Bool,
  dynamic: Dynamic = :mf,
  rest: Rest = 0,
  is_ticked: Bool = false,
}

pub type Drafts = [Draft; 9]

table rows_in(bulk: Bulk) -> Size {
  :small  => 3
  :medium => 9
  :large  => 16
  :huge   => 33
}

fn Draft.signs(self) -> Signs? {
  match @sort {
    :line(signs) => signs
    :plain_line => Signs {}
    else => none
  }
}

// This is without the song's heading.
pub fn Draft.height(self) -> Int {
  match @sort {
    :lyrics(_) => rows_in(@bulk) * 6 + 2
    :remark => rows_in(@bulk) * 5 + 4
    else => rows_in(@bulk) * 6
  }
}

// Each row of text is the block's name, so that it can be told from the others once it's drawn.
fn Draft.block(self, id: Int, name: Str) -> Block {
  block = Block {
    id,
    kind: :note,
    text: List.filled(rows_in(@bulk), "{name}").join("\n"),
    forbids_turn: @is_marked,
    starts_page: @is_ticked,
  }

  if @sort is :lyrics(is_sung) { return Block { ..block, kind: :verse(is_sung) } }
  signs = @signs() else return block
  line = Line {
    height: @height(),
    closing_rest: @rest,
    dynamic: @dynamic,
    opens_repeat: signs.opens,
    closes_repeat: signs.closes,
    has_segno: signs.has_segno,
    leap: signs.leap,
    starts_first_ending: signs.first_ending,
    starts_coda: signs.coda,
  }

  Block { ..block, kind: :music(line), text: "" }
}

// A third of the blocks are marked, and few are huge, so that some songs are flagged and most
// aren't.
pub fn drafts_from(seed: Int) -> Drafts {
  var dice = random.new(u64(seed))
  var song = [Draft { sort: :plain_line, bulk: :small, is_marked: false }; 9]
  for edit draft in song {
    draft.sort = match dice.below(6) {
      0 => :lyrics(dice.below(2) == 0)
      1 => :remark
      2 => :plain_line
      else => :line(Signs {
        opens: dice.below(3) == 0,
        closes: dice.below(3) == 0,
        has_segno: dice.below(3) == 0,
        leap: Leap.all[dice.below(3)],
      })
    }

    draft.bulk = if dice.below(6) == 0 { :huge } else { Bulk.all[dice.below(3)] }
    draft.is_marked = dice.below(3) == 0
  }

  for edit draft in song {
    (draft.dynamic, draft.rest) = (Dynamic.all[dice.below(6)], dice.below(4))
    if edit draft.sort is :line(signs) {
      (signs.first_ending, signs.coda) = (dice.below(2) == 0, dice.below(2) == 0)
      if signs.leap == :onward and dice.below(4) > 0 {
        signs.leap = if dice.below(3) == 0 { :fine } else { :to_coda }
      }
    }
  }

  song
}

// The same song, with about a quarter of its blocks ticked for a new page.
pub fn with_ticks(take song: Drafts, seed: Int) -> Drafts {
  var dice = random.new(u64(seed))
  for edit draft in song { draft.is_ticked = dice.below(4) == 0 }
  song
}

pub fn without_ticks(take song: Drafts) -> Drafts {
  for edit draft in song { draft.is_ticked = false }
  song
}

// The songs are "Song 1", "Song 2" and so on.
pub fn book_from(songs: [Drafts], format: Format) -> Book {
  Book {
    title: "",
    format,
    songs: List.filled_by(songs.size, at => Song {
      id: 100 * at,
      title: "Song {at + 1}",
      blocks: List.filled_by(
        songs[at].size,
        place => songs[at][place].block(100 * at + 1 + place, names_in(songs[at])[place]),
      ),
    }),
  }
}

pub fn names_in(song: [Draft]) -> List<Text> {
  var names = List<Text>(), counts = Map<Text, Int>()
  for draft in song {
    noun = match draft.sort {
      :lyrics(_) => "Lyrics"
      :remark => "Note"
      else => "Line"
    }

    counts.get_or_insert(noun, 0) += 1
    names.push("{noun} {counts.get(noun) else 0}")
  }

  names
}

// A line that's sung, and the sign that's obeyed after it. That's empty if the singer sings on.
data Step { at: Size, sign: Text }

fn places_of_lines(song: [Draft]) -> List<Size> {
  List.filled_by(song.size, at => Size(at)).filter(at => song[at].signs() is not none)
}

// Follows the ticket's five rules a line at a time, with nothing to go by but the steps so far.
fn steps_through(song: [Draft]) -> List<Step> {
  places = places_of_lines(song)
  lines = song.filter_map(draft => draft.signs())
  var taken = List<(Size, Text)>(), line: Size = 0
  while line < lines.size {
    (sign, next) = obey(lines, taken, line)
    taken.push((line, sign))
    line = next
  }

  taken.map(((sung, sign)) => Step { at: places[sung], sign })
}

fn obey(lines: [Signs], taken: [(Size, Text)], line: Size) -> (Text, Size) {
  here = lines[line]
  if here.closes and not taken.has((line, "Repeat")) { return ("Repeat", opening_for(lines, line)) }
  if here.leap is :da_capo | :dal_segno and not taken.has((line, "Leap")) {
    segno = lines[..line + 1].find_last_where(it => it.has_segno) else 0
    return ("Leap", if here.leap == :da_capo { 0 } else { segno })
  }

  if taken.last_where(it => it.1 == "Leap") is some(latest) and latest.0 > line {
    if here.leap == :fine { return ("Fine", lines.size) }
    for below in latest.0 + 1..lines.size {
      if here.leap == :to_coda and lines[below].coda { return ("To Coda", below) }
    }
  }

  if line + 1 < lines.size and lines[line + 1].first_ending {
    var end = line + 1
    while end < lines.size and not lines[end].closes { end += 1 }
    if taken.has((end, "Repeat")) and end + 1 < lines.size and opening_for(lines, end) <= line {
      return ("Second ending", end + 1)
    }
  }

  ("", line + 1)
}

fn opening_for(lines: [Signs], closing: Size) -> Size {
  lines[..closing + 1].find_last_where(it => it.opens) else 0
}

pub fn lines_sung_in(song: [Draft]) -> List<Size> { steps_through(song).map(step => step.at) }

// What an editor should be told of the signs and the lines that the singer never got to.
pub fn warnings_for(song: [Draft]) -> List<Text> {
  (names, steps) = (names_in(song), steps_through(song))
  places = places_of_lines(song)
  var warnings = List<Text>()
  for line, at in places {
    signs = song[at].signs() else continue
    leaves_by = steps.filter(step => step.at == at).map(step => step.sign)
    is_skipped = line > 0 and steps.has(Step { at: places[line - 1], sign: "Second ending" })
    is_reached = jumps_sung_in(song).any(jump => jump.sign == "To Coda" and jump.to == at)
    for (label, is_idle) in [
      ("first ending", signs.first_ending and not is_skipped),
      ("coda", signs.coda and not is_reached),
      ("To Coda", signs.leap == :to_coda and not leaves_by.has("To Coda")),
      ("Fine", signs.leap == :fine and not leaves_by.has("Fine")),
    ] {
      if is_idle { warnings.push("{names[at]}'s {label} is never obeyed.") }
    }
  }

  // An "x" stands for a line that's sung.
  numbers = List.filled_by(places.size, line => if steps.any(step => step.at == places[line]) {
    "x"
  } else {
    "{line + 1}"
  })

  for unsung in numbers.join(" ").split('x') {
    match unsung.words().list() {
      [] => {}
      [only] => warnings.push("Line {only} is never sung.")
      several => warnings.push("Lines {several[0]}–{several[several.size - 1]} are never sung.")
    }
  }

  warnings
}

data Jump { sign: Text, from: Size, to: Size }

// Each is there once, however often it's sung.
fn jumps_sung_in(song: [Draft]) -> List<Jump> {
  steps = steps_through(song)
  var jumps = List<Jump>()
  for at, step in steps {
    if step.sign != "To Coda" and step.sign != "Second ending" { continue }
    jump = Jump { sign: step.sign, from: step.at, to: steps[at + 1].at }
    if not jumps.has(jump) { jumps.push(jump) }
  }

  jumps
}

pub data Met { route: Text, from: Int, to: Int, verdict: Text, rustle: Int }

pub fn Met.is_forbidden(self) -> Bool { @verdict == "Forbidden" }
pub fn Met.leaves(self) -> Int { (@from / 2 - @to / 2).abs() }

// A beat lasts 750 ms at these songs' tempo.
fn Draft.rustle(self) -> Int { @dynamic.exposure * max(2000 - @rest * 750, 0) / 2000 }

fn Draft.verdict(self, is_forbidden: Bool) -> Str {
  if is_forbidden { return "Forbidden" }
  if @rustle() > 20 { return "Awkward" }
  if @rustle() > 0 and @dynamic is :f | :ff { "Covered by sound" } else { "In a rest" }
}

// Sings through a song whose blocks are on these pages, and notes each time that it has to turn
// back.
pub fn turns_back_in(song: [Draft], pages: [Int]) -> List<Met> {
  names = names_in(song)
  var first: Size? = none, opening: Size? = none, segno: Size? = none, last_line = 0
  var found = List<Met>()
  for at, draft in song {
    var leaps = List<(Str, Size?)>()
    if draft.sort is :lyrics(true) { leaps.push(("Lyrics", first)) }
    if draft.signs() is some(signs) {
      last_line = at
      if first is none { (first, opening, segno) = (at, at, at) }
      if signs.opens { opening = at }
      if signs.has_segno { segno = at }
      if signs.closes { leaps.push(("Repeat", opening)) }
      if signs.leap == :da_capo { leaps.push(("Da capo", first)) }
      if signs.leap == :dal_segno { leaps.push(("Dal segno", segno)) }
    }

    left_page = pages[at] - pages[at] % 2
    for (label, target) in leaps {
      if target is some(to) and pages[to] < left_page {
        found.push(Met {
          route: "{label}: {names[at]} to {names[to]}",
          from: pages[at],
          to: pages[to],
          verdict: song[last_line].verdict(draft.is_marked and label != "Lyrics"),
          rustle: song[last_line].rustle(),
        })
      }
    }
  }

  found
}

// The jumps that the singer has to turn ahead for, if the blocks are on these pages.
pub fn jumps_ahead_in(song: [Draft], pages: [Int]) -> List<Met> {
  names = names_in(song)
  turned = jumps_sung_in(song).filter(jump => pages[jump.from] / 2 != pages[jump.to] / 2)
  turned.map(jump => Met {
    route: "{jump.sign}: {names[jump.from]} to {names[jump.to]}",
    from: pages[jump.from],
    to: pages[jump.to],
    verdict: song[jump.from].verdict(song[jump.from].is_marked),
    rustle: song[jump.from].rustle(),
  })
}

fn all_met_in(song: [Draft], pages: [Int]) -> List<Met> {
  turns_back_in(song, pages) + jumps_ahead_in(song, pages)
}

// Whether a mark forbids turning forward after each block.
fn forbidden_points_in(song: [Draft]) -> List<Bool> {
  var points = List<Bool>(), is_forbidden = false
  for at, draft in song {
    sings_on = song[at + 1..].any(later => later.sort is not :remark | :lyrics(false))
    is_skipped = draft.sort is :remark or (draft.sort is :lyrics(false) and sings_on)
    is_forbidden = draft.is_marked or (is_forbidden and is_skipped)
    points.push(is_forbidden and at + 1 < song.size)
  }

  points
}

// Counts the leaves that a singer turns at a mark, whichever way they go.
pub fn forbidden_turns_in(song: [Draft], pages: [Int]) -> Int {
  var leaves = 0
  for at, is_forbidden in forbidden_points_in(song) {
    if is_forbidden { leaves += pages[at + 1] / 2 - pages[at] / 2 }
  }

  for met in all_met_in(song, pages) {
    if met.is_forbidden() { leaves += met.leaves() }
  }

  leaves
}

// The names of the ticked blocks that have another above them on their page.
pub fn ticks_giving_way_in(song: [Draft], pages: [Int]) -> List<Text> {
  var giving_way = List<Text>()
  for at in 1..song.size {
    if song[at].is_ticked and pages[at] == pages[at - 1] { giving_way.push(names_in(song)[at]) }
  }

  giving_way
}

pub fn tick_warnings_for(song: [Draft], pages: [Int]) -> List<Text> {
  ticks_giving_way_in(song, pages).map(name => "{name}'s new page gives way to a no-turn mark.")
}

pub fn price_of_rustle(rustle: Int) -> Int {
  rustle * 20 + if rustle > 20 { 1000 } else { 0 }
}

pub fn leaf_prices_in(song: [Draft], pages: [Int]) -> Int {
  all_met_in(song, pages).sum(met => met.leaves() * (1200 + price_of_rustle(met.rustle)))
}

fn heights_in(song: [Draft]) -> List<Int> {
  List.filled_by(song.size, at => song[at].height() + if at == 0 { 20 } else { 0 })
}

fn room_in(format: Format) -> Int { format.paper.height - 34 }

// Every way to give each block a page, from either side, with or without blank pages, and whether
// or not it keeps the ticks.
pub fn pagings_of(song: [Draft], format: Format) -> List<List<Int>> {
  heights = heights_in(song)
  var pagings: List<List<Int>> = [[2], [3]]
  for at in 1..song.size {
    var longer = List<List<Int>>()
    for pages in pagings {
      page = pages[at - 1]
      sharing = heights[at - pages.count(it => it == page)..at + 1]
      if goes_on_a_page(sharing, room_in(format), format.least_gap) { longer.push(pages + [page]) }
      longer.push(pages + [page + 1])
      if page % 2 == 0 { longer.push(pages + [page + 2]) }
    }

    pagings = longer
  }

  pagings
}

// Why a song can't be set, which is found without laying it out. Each reason is how its sentence
// begins.
pub fn reasons_against(song: [Draft], format: Format) -> List<Text> {
  names = names_in(song)
  room = room_in(format)
  heights = heights_in(song)
  var reasons = List<Text>()
  for at, height in heights {
    heading = if at == 0 { " with the song's heading" } else { "" }
    if height > room {
      reasons.push("{names[at]} is {height} mm tall{heading}, and a page holds {room} mm")
    }
  }

  // With a spread for each block, a singer turns over all that a marked repeat or jump holds.
  var passage_goes_on = forbidden_points_in(song)
  for met in all_met_in(song, List.filled_by(song.size, at => Int(2 * at))) {
    if met.is_forbidden() {
      passage_goes_on[min(met.from, met.to) / 2..max(met.from, met.to) / 2].fill(true)
    }
  }

  var from = 0
  for at, goes_on in passage_goes_on {
    if goes_on { continue }
    run = heights[from..at + 1]
    if folds_for(run, room, format.least_gap).is_empty() {
      height = run.sum() + (run.size - 1) * format.least_gap
      reasons.push(
        "No turn is allowed from {names[from]} to {names[at]}, but those {height} mm won't go on two pages of {room} mm without cutting a line"
      )
    }

    from = at + 1
  }

  reasons
}

// Each place where the second of two pages could begin.
fn folds_for(heights: [Int], room: Int, gap: Int) -> List<Int> {
  folds = List.filled_by(heights.size, fold => Int(fold))
  folds.filter(
    fold => goes_on_a_page(heights[..fold], room, gap)
      and goes_on_a_page(heights[fold..], room, gap)
  )
}

fn goes_on_a_page(heights: [Int], room: Int, gap: Int) -> Bool {
  heights.size <= 1 or heights.sum() + (heights.size - 1) * gap <= room
}
