// The reports on all of a book's songs, gathered into the rows that are shown and printed. Their
// words come from wording.stet.
import fields
import ./book { Song }
import ./detour_turns { DetourTurn, is_real }
import ./edition { Chapter, Edition }
import ./forward_turns { Turn, is_made }
import ./jumps { is_detour_in }
import ./misfits { Misfit, is_reason_to_flag }
import ./order { order_of }
import ./rustle { Verdict, point_leaving }
import ./warnings { Warning }
import ./wording { block_name, song_name }

// The block that a row is about, for the editor to open.
pub data Place { song_id: Int, block_id: Int }

pub data TurnRow {
  from_page: Int,
  song: Text,
  after: Text,
  verdict: Verdict,
  choir: Text,
  rustle: Int,
  place: Place,
}

pub TurnRow is fields.Fields

pub data DetourRow {
  song: Text,
  route: Text,
  is_jump: Bool,
  from_page: Int,
  to_page: Int,
  leaves: Int,
  verdict: Verdict,
  choir: Text,
  rustle: Int,
  place: Place,
}

pub DetourRow is fields.Fields

pub data MisfitRow { song: Text, why: Text, place: Place }

pub data WarningRow { song: Text, text: Text, place: Place }
pub data OrderRow { song: Text, order: Text }

fn place_of(song: Song, at: Size) -> Place {
  Place { song_id: song.id, block_id: song.blocks[at].id }
}

fn turn_row(song: Song, turn: Turn) -> TurnRow {
  claim tells_of_turn(result, song, turn)

  TurnRow {
    from_page: turn.to_page - 1,
    song: song_name(song),
    after: block_name(song.blocks, turn.before - 1),
    verdict: turn.point.verdict(),
    choir: wording.circumstances(turn.point),
    rustle: turn.point.rustle(),
    place: place_of(song, turn.before - 1),
  }
}

fn detour_row(song: Song, turn: DetourTurn) -> DetourRow {
  proved require is_detour_in(song.blocks, turn.detour)
  claim tells_of_detour(result, song, turn)

  detour = turn.detour
  point = point_leaving(song, detour.from)
  DetourRow {
    song: song_name(song),
    route: wording.route_text(song.blocks, detour),
    is_jump: detour.reason.is_jump,
    from_page: turn.from_page,
    to_page: turn.to_page,
    leaves: turn.leaves(),
    verdict: point.verdict(),
    choir: wording.circumstances(point),
    rustle: point.rustle(),
    place: place_of(song, detour.from),
  }
}

fn misfit_row(song: Song, room: Int, misfit: Misfit) -> MisfitRow {
  claim tells_of_misfit(result, song, misfit)

  at = match misfit {
    :too_tall(first, _) | :too_long(first, _, _) => first
  }

  MisfitRow {
    song: song_name(song),
    why: wording.misfit_text(song.blocks, room, misfit),
    place: place_of(song, at),
  }
}

fn warning_row(song: Song, warning: Warning) -> WarningRow {
  at = match warning {
    :unobeyed(_, line) | :unsung(line, _) | :gives_way(line) => line
  }

  WarningRow {
    song: song_name(song),
    text: wording.warning_text(song.blocks, warning),
    place: place_of(song, at),
  }
}

// Whether a row names this song, and opens it at this block.
spec fn points_to(name: Str, place: Place, song: Song, at: Int) -> Bool {
  0 <= at < song.blocks.size
    and name == song_name(song)
    and place.song_id == song.id
    and place.block_id == song.blocks[at].id
}

spec fn tells_of_turn(row: TurnRow, song: Song, turn: Turn) -> Bool {
  opaque

  points_to(row.song, row.place, song, turn.before - 1)
    and row.after == block_name(song.blocks, turn.before - 1)
    and row.from_page + 1 == turn.to_page
    and row.verdict == turn.point.verdict()
    and row.rustle == turn.point.rustle()
}

spec fn tells_of_detour(row: DetourRow, song: Song, turn: DetourTurn) -> Bool {
  opaque

  detour = turn.detour
  points_to(row.song, row.place, song, detour.from)
    and row.route
      == "{detour.reason.label}: {block_name(song.blocks, detour.from)} to {block_name(song.blocks, detour.to)}"
    and row.is_jump == (detour.from < detour.to)
    and row.from_page == turn.from_page
    and row.to_page == turn.to_page
    and row.leaves == turn.leaves()
    and row.rustle == point_leaving(song, detour.from).rustle()
    and row.verdict == point_leaving(song, detour.from).verdict()
    and row.verdict != :pause
    and (row.verdict == :forbidden)
      == (song.blocks[detour.from].forbids_turn and song.blocks[detour.from].kind is :music(_))
}

spec fn tells_of_misfit(row: MisfitRow, song: Song, misfit: Misfit) -> Bool {
  opaque

  match misfit {
    :too_tall(first, _) | :too_long(first, _, _) => points_to(row.song, row.place, song, first)
  }
}

// There's one row for each turn in the middle of a song, and no other.
pub fn turn_rows(edition: Edition) -> List<TurnRow> {
  claim every it in edition.chapters {
    every turn: Turn {
      if is_made(it.setting, turn) {
        any row in result { tells_of_turn(row, it.setting.song, turn) }
      }
    }
  }

  claim every row in result {
    any it in edition.chapters {
      any turn in it.report.turns {
        is_made(it.setting, turn) and tells_of_turn(row, it.setting.song, turn)
      }
    }
  }

  claim result.size == edition.chapters.sum(it => it.report.turns.size)

  var rows = List<TurnRow>()
  for at, it in edition.chapters {
    invariant rows.size == edition.chapters[..at].sum(done => done.report.turns.size)
    invariant every done in edition.chapters[..at] {
      every turn in done.report.turns {
        any row in rows { tells_of_turn(row, done.setting.song, turn) }
      }
    }

    invariant every row in rows {
      any done in edition.chapters {
        any turn in done.report.turns { tells_of_turn(row, done.setting.song, turn) }
      }
    }

    rows.append(it.report.turns.map(turn => turn_row(it.setting.song, turn)))
  }

  rows
}

// There's one row for each jump that needs a turn, or else for each repeat that does, with its
// exact pages, and no other.
spec fn lists_detours(rows: [DetourRow], edition: Edition, are_jumps: Bool) -> Bool {
  (every it in edition.chapters {
    every turn: DetourTurn {
      if is_real(it.setting, turn) and turn.detour.reason.is_jump == are_jumps {
        any row in rows { tells_of_detour(row, it.setting.song, turn) }
      }
    }
  })
    and (every row in rows {
      any it in edition.chapters {
        any turn in turns_for(it, are_jumps) {
          is_real(it.setting, turn)
            and turn.detour.reason.is_jump == are_jumps
            and tells_of_detour(row, it.setting.song, turn)
        }
      }
    })
    and rows.size == edition.chapters.sum(it => turns_for(it, are_jumps).size)
}

fn turns_for(chapter: Chapter, are_jumps: Bool) -> List<DetourTurn> {
  claim every turn: DetourTurn {
    result.has(turn) == (is_real(chapter.setting, turn) and turn.detour.reason.is_jump == are_jumps)
  }

  chapter.report.detours.filter(turn => turn.detour.reason.is_jump == are_jumps)
}

fn detour_rows(edition: Edition, are_jumps: Bool) -> List<DetourRow> {
  claim lists_detours(result, edition, are_jumps)

  var rows = List<DetourRow>()
  for at, it in edition.chapters {
    invariant rows.size == edition.chapters[..at].sum(done => turns_for(done, are_jumps).size)
    invariant every done in edition.chapters[..at] {
      every turn in turns_for(done, are_jumps) {
        any row in rows { tells_of_detour(row, done.setting.song, turn) }
      }
    }

    invariant every row in rows {
      any done in edition.chapters {
        any turn in turns_for(done, are_jumps) { tells_of_detour(row, done.setting.song, turn) }
      }
    }

    rows.append(turns_for(it, are_jumps).map(turn => detour_row(it.setting.song, turn)))
  }

  rows
}

pub fn turn_back_rows(edition: Edition) -> List<DetourRow> {
  claim lists_detours(result, edition, false)

  detour_rows(edition, false)
}

pub fn jump_rows(edition: Edition) -> List<DetourRow> {
  claim lists_detours(result, edition, true)

  detour_rows(edition, true)
}

// There's one row for each reason to flag a song, and no other.
pub fn misfit_rows(edition: Edition) -> List<MisfitRow> {
  claim every it in edition.chapters {
    every misfit: Misfit {
      if is_reason_to_flag(it.setting, misfit) {
        any row in result { tells_of_misfit(row, it.setting.song, misfit) }
      }
    }
  }

  claim every row in result {
    any it in edition.chapters {
      it.setting.is_impossible()
        and any misfit in it.report.misfits { tells_of_misfit(row, it.setting.song, misfit) }
    }
  }

  claim result.size == edition.chapters.sum(it => it.report.misfits.size)

  // No song is flagged without the editor being told why.
  claim every it in edition.chapters {
    if it.setting.is_impossible() {
      any row in result { row.place.song_id == it.setting.song.id }
    }
  }

  var rows = List<MisfitRow>()
  for at, it in edition.chapters {
    invariant every done in edition.chapters[..at] {
      every misfit in done.report.misfits {
        any row in rows { tells_of_misfit(row, done.setting.song, misfit) }
      }
    }

    rows.append(
      it.report.misfits.map(misfit => misfit_row(it.setting.song, it.setting.galley.room, misfit))
    )
  }

  prove every it in edition.chapters {
    if it.setting.is_impossible() {
      any row in rows { row.place.song_id == it.setting.song.id }
    }
  } by {
    prove any row in rows { tells_of_misfit(row, it.setting.song, it.report.misfits[0]) }
  }

  rows
}

pub fn warning_rows(edition: Edition) -> List<WarningRow> {
  edition.chapters.flat_map(
    it => it.report.warnings.map(warning => warning_row(it.setting.song, warning))
  )
}

// A song that runs straight through has no row.
pub fn order_rows(edition: Edition) -> List<OrderRow> {
  edition.book.songs.filter_map(song => {
    order = order_of(song.blocks)
    if order.size <= 1 { return none }
    OrderRow { song: song_name(song), order: wording.order_text(song.blocks, order) }
  })
}
