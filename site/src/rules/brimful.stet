// Counts what would go wrong if each page were just filled to the brim, for the editor to compare.
import ./edition { Edition }
import ./galley { Galley, is_turned_to, side_of }
import ./jumps { detours_in }
import ./layout { first_music_page }
import ./rustle { point_before }

pub data Tally {
  pages: Size,
  turns: Int = 0,
  awkward_turns: Int = 0,
  turn_backs: Int = 0,
  jumps: Int = 0,
}

// The block that each of a song's pages would start with, whichever the editor has ticked.
fn page_starts(galley: Galley) -> List<Size> {
  var starts: List<Size> = [0]
  for block in 1..galley.slugs.size {
    if not galley.has_room_for(starts[starts.size - 1], block + 1) { starts.push(block) }
  }

  starts
}

pub fn tally(edition: Edition) -> Tally {
  var total = Tally { pages: first_music_page - 1 }
  for chapter in edition.chapters {
    song = chapter.setting.song
    var turns = List<Size>()
    for start in page_starts(chapter.setting.galley) {
      total.pages += 1
      if is_turned_to(side_of(total.pages), start) { turns.push(start) }
    }

    total.turns += turns.size
    total.awkward_turns += turns.count(at => point_before(song, at).verdict().is_trouble)
    cut = detours_in(song.blocks).filter(detour => turns.any(at => detour.is_cut_at(at)))
    total.turn_backs += cut.count(detour => not detour.reason.is_jump)
    total.jumps += cut.count(detour => detour.reason.is_jump)
  }

  total
}
