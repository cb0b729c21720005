// The reports on all of a book's songs, put into words and gathered into the rows that are shown.
import fields
import ./book { Song }
import ./edition { Edition }
import ./report { Misfit, Turn, TurnBack }
import ./rustle { Verdict }
import ./wording { block_name, song_name }

// The block that a row is about, for the editor to open.
pub data Place { song_id: Int, block_id: Int }

pub data TurnRow {
  from_page: Int,
  song: Text,
  after: Text,
  verdict: Verdict,
  choir: Text,
  rustle: Int,
  place: Place,
}

pub TurnRow is fields.Fields

pub data TurnBackRow {
  song: Text,
  repeat: Text,
  from_page: Int,
  to_page: Int,
  leaves: Int,
  place: Place,
}

pub TurnBackRow is fields.Fields

pub data MisfitRow { song: Text, why: Text, place: Place }

fn place_of(song: Song, at: Size) -> Place {
  Place { song_id: song.id, block_id: song.blocks[at].id }
}

fn turn_row(song: Song, turn: Turn) -> TurnRow {
  TurnRow {
    from_page: turn.to_page - 1,
    song: song_name(song),
    after: block_name(song.blocks, turn.before - 1),
    verdict: turn.point.verdict(),
    choir: wording.circumstances(turn.point),
    rustle: turn.point.rustle(),
    place: place_of(song, turn.before - 1),
  }
}

fn turn_back_row(song: Song, turn_back: TurnBack) -> TurnBackRow {
  repeat = turn_back.repeat
  TurnBackRow {
    song: song_name(song),
    repeat: "{repeat.reason.label}: {block_name(song.blocks, repeat.from)} to {block_name(song.blocks, repeat.to)}",
    from_page: turn_back.from_page,
    to_page: turn_back.to_page,
    leaves: turn_back.leaves(),
    place: place_of(song, repeat.from),
  }
}

fn misfit_row(song: Song, room: Int, misfit: Misfit) -> MisfitRow {
  (at, why) = match misfit {
    :too_tall(block, height) => {
      heading = if block == 0 { " with the song's heading" } else { "" }
      (
        block,
        "{block_name(song.blocks, block)} is {height} mm tall{heading}, and a page holds {room} mm. Make it shorter, or choose larger paper.",
      )
    }
    :too_long(from, to, height) => {
      passage = "{block_name(song.blocks, from)} to {block_name(song.blocks, to - 1)}"
      (
        from,
        "No turn is allowed from {passage}, but those {height} mm won't go on two pages of {room} mm without cutting a line. Lift a mark, or make them shorter.",
      )
    }
  }

  MisfitRow { song: song_name(song), why, place: place_of(song, at) }
}

pub fn turn_rows(edition: Edition) -> List<TurnRow> {
  edition.chapters.flat_map(it => it.report.turns.map(turn => turn_row(it.setting.song, turn)))
}

pub fn turn_back_rows(edition: Edition) -> List<TurnBackRow> {
  edition.chapters.flat_map(
    it => it.report.turn_backs.map(back => turn_back_row(it.setting.song, back))
  )
}

pub fn misfit_rows(edition: Edition) -> List<MisfitRow> {
  edition.chapters.flat_map(
    it => it.report.misfits.map(
      misfit => misfit_row(it.setting.song, it.setting.galley.room, misfit)
    )
  )
}
