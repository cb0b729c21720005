// A model of what a singer makes of a drawn song, by README.md's rules. Nothing here calls the
// builder's own code.
import ./drafts { Draft, Signs, names_in }

// A line that's sung, and the sign that's obeyed after it. That's empty if the singer sings on.
data Step { at: Size, sign: Text }

fn places_of_lines(song: [Draft]) -> List<Size> {
  List.filled_by(song.size, at => Size(at)).filter(at => song[at].signs() is not none)
}

// Follows the five rules under "The singing order" in README.md, a line at a time, with nothing to
// go by but the steps so far.
fn steps_through(song: [Draft]) -> List<Step> {
  places = places_of_lines(song)
  lines = song.filter_map(draft => draft.signs())
  var taken = List<(Size, Text)>(), line: Size = 0
  while line < lines.size {
    (sign, next) = obey(lines, taken, line)
    taken.push((line, sign))
    line = next
  }

  taken.map(((sung, sign)) => Step { at: places[sung], sign })
}

fn obey(lines: [Signs], taken: [(Size, Text)], line: Size) -> (Text, Size) {
  here = lines[line]
  if here.closes and not taken.has((line, "Repeat")) { return ("Repeat", opening_for(lines, line)) }
  if here.leap is :da_capo | :dal_segno and not taken.has((line, "Leap")) {
    segno = lines[..line + 1].find_last_where(it => it.has_segno) else 0
    return ("Leap", if here.leap == :da_capo { 0 } else { segno })
  }

  if taken.last_where(it => it.1 == "Leap") is some(latest) and latest.0 > line {
    if here.leap == :fine { return ("Fine", lines.size) }
    for below in latest.0 + 1..lines.size {
      if here.leap == :to_coda and lines[below].coda { return ("To Coda", below) }
    }
  }

  if line + 1 < lines.size and lines[line + 1].first_ending {
    var end = line + 1
    while end < lines.size and not lines[end].closes { end += 1 }
    if taken.has((end, "Repeat")) and end + 1 < lines.size and opening_for(lines, end) <= line {
      return ("Second ending", end + 1)
    }
  }

  ("", line + 1)
}

fn opening_for(lines: [Signs], closing: Size) -> Size {
  lines[..closing + 1].find_last_where(it => it.opens) else 0
}

pub fn lines_sung_in(song: [Draft]) -> List<Size> { steps_through(song).map(step => step.at) }

// What an editor should be told of the signs and the lines that the singer never got to.
pub fn warnings_for(song: [Draft]) -> List<Text> {
  (names, steps) = (names_in(song), steps_through(song))
  places = places_of_lines(song)
  var warnings = List<Text>()
  for line, at in places {
    signs = song[at].signs() else continue
    leaves_by = steps.filter(step => step.at == at).map(step => step.sign)
    is_skipped = line > 0 and steps.has(Step { at: places[line - 1], sign: "Second ending" })
    is_reached = jumps_sung_in(song).any(jump => jump.sign == "To Coda" and jump.to == at)
    for (label, is_idle) in [
      ("first ending", signs.first_ending and not is_skipped),
      ("coda", signs.coda and not is_reached),
      ("To Coda", signs.leap == :to_coda and not leaves_by.has("To Coda")),
      ("Fine", signs.leap == :fine and not leaves_by.has("Fine")),
    ] {
      if is_idle { warnings.push("{names[at]}'s {label} is never obeyed.") }
    }
  }

  // An "x" stands for a line that's sung.
  numbers = List.filled_by(places.size, line => if steps.any(step => step.at == places[line]) {
    "x"
  } else {
    "{line + 1}"
  })

  for unsung in numbers.join(" ").split('x') {
    match unsung.words().list() {
      [] => {}
      [only] => warnings.push("Line {only} is never sung.")
      several => warnings.push("Lines {several[0]}–{several[several.size - 1]} are never sung.")
    }
  }

  warnings
}

data Jump { sign: Text, from: Size, to: Size }

// Each is there once, however often it's sung.
fn jumps_sung_in(song: [Draft]) -> List<Jump> {
  steps = steps_through(song)
  var jumps = List<Jump>()
  for at, step in steps {
    if step.sign != "To Coda" and step.sign != "Second ending" { continue }
    jump = Jump { sign: step.sign, from: step.at, to: steps[at + 1].at }
    if not jumps.has(jump) { jumps.push(jump) }
  }

  jumps
}

pub data Met { route: Text, from: Int, to: Int, verdict: Text, rustle: Int }

pub fn Met.is_forbidden(self) -> Bool { @verdict == "Forbidden" }
pub fn Met.leaves(self) -> Int { (@from / 2 - @to / 2).abs() }

// A drawn song's tempo is 80, unless its test changes that.
fn rustle_after(line: Draft, tempo: Int = 80) -> Int {
  line.dynamic.exposure * max(2000 - line.rest * 60_000 / tempo, 0) / 2000
}

// Sings through a song, to find the rustle of a turn before one block. It's none in a pause.
pub fn heard_before(song: [Draft], turn_at: Size, tempo: Int) -> Int? {
  var heard: Int? = none
  for at, draft in song {
    if at >= turn_at and draft.sort is not :note | :lyrics(false) { return heard }
    if draft.signs() is not none { heard = rustle_after(draft, tempo) }
  }

  none
}

fn verdict_after(line: Draft, is_forbidden: Bool) -> Str {
  if is_forbidden { return "Forbidden" }
  if rustle_after(line) > 20 { return "Awkward" }
  if rustle_after(line) > 0 and line.dynamic is :f | :ff { "Covered by sound" } else { "In a rest" }
}

// Sings through a song whose blocks are on these pages, and notes each time that it has to turn
// back.
pub fn turns_back_in(song: [Draft], pages: [Int]) -> List<Met> {
  names = names_in(song)
  var first: Size? = none, opening: Size? = none, segno: Size? = none, last_line = 0
  var found = List<Met>()
  for at, draft in song {
    var leaps = List<(Str, Size?)>()
    if draft.sort is :lyrics(true) { leaps.push(("Lyrics", first)) }
    if draft.signs() is some(signs) {
      last_line = at
      if first is none { (first, opening, segno) = (at, at, at) }
      if signs.opens { opening = at }
      if signs.has_segno { segno = at }
      if signs.closes { leaps.push(("Repeat", opening)) }
      if signs.leap == :da_capo { leaps.push(("Da capo", first)) }
      if signs.leap == :dal_segno { leaps.push(("Dal segno", segno)) }
    }

    left_page = pages[at] - pages[at] % 2
    for (label, target) in leaps {
      if target is some(to) and pages[to] < left_page {
        found.push(Met {
          route: "{label}: {names[at]} to {names[to]}",
          from: pages[at],
          to: pages[to],
          verdict: verdict_after(song[last_line], draft.is_marked and label != "Lyrics"),
          rustle: rustle_after(song[last_line]),
        })
      }
    }
  }

  found
}

// The jumps that the singer has to turn ahead for, if the blocks are on these pages.
pub fn jumps_ahead_in(song: [Draft], pages: [Int]) -> List<Met> {
  names = names_in(song)
  turned = jumps_sung_in(song).filter(jump => pages[jump.from] / 2 != pages[jump.to] / 2)
  turned.map(jump => Met {
    route: "{jump.sign}: {names[jump.from]} to {names[jump.to]}",
    from: pages[jump.from],
    to: pages[jump.to],
    verdict: verdict_after(song[jump.from], song[jump.from].is_marked),
    rustle: rustle_after(song[jump.from]),
  })
}

pub fn all_met_in(song: [Draft], pages: [Int]) -> List<Met> {
  turns_back_in(song, pages) + jumps_ahead_in(song, pages)
}

// Whether a mark forbids turning forward after each block.
pub fn forbidden_points_in(song: [Draft]) -> List<Bool> {
  var points = List<Bool>(), is_forbidden = false
  for at, draft in song {
    sings_on = song[at + 1..].any(later => later.sort is not :note | :lyrics(false))
    is_skipped = draft.sort is :note or (draft.sort is :lyrics(false) and sings_on)
    is_forbidden = draft.is_marked or (is_forbidden and is_skipped)
    points.push(is_forbidden and at + 1 < song.size)
  }

  points
}

// Counts the leaves that a singer turns at a mark, whichever way they go.
pub fn forbidden_turns_in(song: [Draft], pages: [Int]) -> Int {
  var leaves = 0
  for at, is_forbidden in forbidden_points_in(song) {
    if is_forbidden { leaves += pages[at + 1] / 2 - pages[at] / 2 }
  }

  for met in all_met_in(song, pages) {
    if met.is_forbidden() { leaves += met.leaves() }
  }

  leaves
}

// The names of the ticked blocks that have another above them on their page.
pub fn ticks_giving_way_in(song: [Draft], pages: [Int]) -> List<Text> {
  var giving_way = List<Text>()
  for at in 1..song.size {
    if song[at].is_ticked and pages[at] == pages[at - 1] { giving_way.push(names_in(song)[at]) }
  }

  giving_way
}

pub fn tick_warnings_for(song: [Draft], pages: [Int]) -> List<Text> {
  ticks_giving_way_in(song, pages).map(name => "{name}'s new page gives way to a no-turn mark.")
}
