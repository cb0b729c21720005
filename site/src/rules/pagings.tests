// A slow model of the ways to page a drawn song, of what their detours cost, and of why a song
// can't be set. Nothing here calls the builder's own code.
import ./book { Format }
import ./drafts { Draft, names_in }
import ./singer { all_met_in, forbidden_points_in }

pub fn price_of_rustle(rustle: Int) -> Int {
  rustle * 20 + if rustle > 20 { 1000 } else { 0 }
}

pub fn leaf_prices_in(song: [Draft], pages: [Int]) -> Int {
  all_met_in(song, pages).sum(met => met.leaves() * (1200 + price_of_rustle(met.rustle)))
}

fn heights_in(song: [Draft]) -> List<Int> {
  List.filled_by(song.size, at => song[at].height() + if at == 0 { 20 } else { 0 })
}

fn room_in(format: Format) -> Int { format.paper.height - 34 }

// Every way to give each block a page, from either side, with or without blank pages, and whether
// or not it keeps the ticks.
pub fn pagings_of(song: [Draft], format: Format) -> List<List<Int>> {
  heights = heights_in(song)
  var pagings: List<List<Int>> = [[2], [3]]
  for at in 1..song.size {
    var longer = List<List<Int>>()
    for pages in pagings {
      page = pages[at - 1]
      sharing = heights[at - pages.count(it => it == page)..at + 1]
      if goes_on_a_page(sharing, room_in(format), format.least_gap) { longer.push(pages + [page]) }
      longer.push(pages + [page + 1])
      if page % 2 == 0 { longer.push(pages + [page + 2]) }
    }

    pagings = longer
  }

  pagings
}

// Why a song can't be set, which is found without laying it out. Each reason is how its sentence
// begins.
pub fn reasons_against(song: [Draft], format: Format) -> List<Text> {
  names = names_in(song)
  room = room_in(format)
  heights = heights_in(song)
  var reasons = List<Text>()
  for at, height in heights {
    heading = if at == 0 { " with the song's heading" } else { "" }
    if height > room {
      reasons.push("{names[at]} is {height} mm tall{heading}, and a page holds {room} mm")
    }
  }

  // With a spread for each block, a singer turns over all that a marked repeat or jump holds.
  var passage_goes_on = forbidden_points_in(song)
  for met in all_met_in(song, List.filled_by(song.size, at => Int(2 * at))) {
    if met.is_forbidden() {
      passage_goes_on[min(met.from, met.to) / 2..max(met.from, met.to) / 2].fill(true)
    }
  }

  var from = 0
  for at, goes_on in passage_goes_on {
    if goes_on { continue }
    run = heights[from..at + 1]
    if folds_for(run, room, format.least_gap).is_empty() {
      height = run.sum() + (run.size - 1) * format.least_gap
      reasons.push(
        "No turn is allowed from {names[from]} to {names[at]}, but those {height} mm won't go on two pages of {room} mm without cutting a line"
      )
    }

    from = at + 1
  }

  reasons
}

// Each place where the second of two pages could begin.
fn folds_for(heights: [Int], room: Int, gap: Int) -> List<Int> {
  folds = List.filled_by(heights.size, fold => Int(fold))
  folds.filter(
    fold => goes_on_a_page(heights[..fold], room, gap)
      and goes_on_a_page(heights[fold..], room, gap)
  )
}

fn goes_on_a_page(heights: [Int], room: Int, gap: Int) -> Bool {
  heights.size <= 1 or heights.sum() + (heights.size - 1) * gap <= room
}
