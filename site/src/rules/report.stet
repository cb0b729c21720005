// What an editor needs to know about one song's layout. Each list is made in a file of its own.
import ./detour_turns { DetourTurn, detour_turns_in, is_real }
import ./forward_turns { Turn, is_made, turns_in }
import ./layout { Setting }
import ./lists { has_each_once }
import ./misfits { Misfit, is_reason_to_flag, misfits_in }
import ./rustle { is_amid_singing }
import ./warnings { Warning, is_giving_way, warnings_in }

pub data Report {
  turns: List<Turn>,
  detours: List<DetourTurn>,
  misfits: List<Misfit>,
  warnings: List<Warning>,
}

// Each of the report's lists has all that it should, once, and nothing else.
pub spec fn is_report_of(report: Report, setting: Setting) -> Bool {
  (every turn: Turn { report.turns.has(turn) == is_made(setting, turn) })
    and (every turn: DetourTurn { report.detours.has(turn) == is_real(setting, turn) })
    and (every misfit: Misfit {
      report.misfits.has(misfit) == is_reason_to_flag(setting, misfit)
    })
    and report.misfits.is_empty() == not setting.is_impossible()
    and report.warnings == warnings_in(setting)
    and (every at: Size {
      report.warnings.has(:gives_way(at)) == is_giving_way(setting, at)
    })
    and has_each_once(report.turns)
    and has_each_once(report.detours)
    and has_each_once(report.misfits)
}

pub fn report_on(setting: Setting) -> Report {
  claim is_report_of(result, setting)

  // An editor is never told that nobody is singing in the middle of a song.
  claim every turn in result.turns {
    if turn.point.verdict() == :pause { not is_amid_singing(setting.song.blocks, turn.before) }
  }

  turns = turns_in(setting)
  Report {
    turns,
    detours: detour_turns_in(setting),
    misfits: misfits_in(setting, turns),
    warnings: warnings_in(setting),
  }
}

// This holds of a flagged song too. The page is the only one with that block (Setting.page_of).
pub proof fn ticked_blocks_start_their_pages_or_are_warned_of(
  setting: Setting,
  report: Report,
  at: Size,
) {
  require is_report_of(report, setting) and at < setting.song.blocks.size

  spec is_at_top = any page in setting.pages {
    page.number == setting.page_of(at) and page.from == at and page.to > at
  }

  claim report.warnings.has(:gives_way(at))
    == (setting.song.blocks[at].starts_page and not is_at_top)
}

pub fn Report.awkward_turns(self) -> Size { @turns.count(turn => turn.is_trouble()) }

pub fn Report.problems(self) -> Int {
  @awkward_turns() + @detours.size + @misfits.size + @warnings.size
}
