// What a proofreader would add to a page in colored pencil.
import ../rules/book { Paper, shows_tick }
import ../rules/edition { Chapter }
import ../rules/forward_turns { Turn }
import ../rules/measure { height_of, width_on }
import ../rules/repeats { can_be_marked }
import ../rules/rustle { is_forward_turn_forbidden }
import ../rules/wording

const arrow_back = "M-1.5 3h2.5a2 2 0 0 0 0-4h-4m2-2l-2 2l2 2"
const arrow_ahead = "M-3 1h6m-2-2l2 2l-2 2"
const folded_page = "M0 0h2.4l1.6 1.6v3.6h-4zM2.4 0v1.6h1.6"

// These are drawn from the block's top left corner.
pub view Margins(chapter: Chapter, at: Size) {
  blocks = chapter.setting.song.blocks
  paper = chapter.setting.format.paper
  margin = width_on(paper) + 8
  is_marked = blocks[at].forbids_turn and can_be_marked(blocks, at)

  if blocks[at].is_music() {
    <text class="line-number" x="-4" y="10">"{wording.number_of(blocks, at)}"</text>
  }
  if shows_tick(blocks, at) and not chapter.report.warnings.has(:gives_way(at)) {
    <path class="new-page" d={folded_page} transform="translate(-8 0.4)"/>
  }
  if is_marked or (at + 1 < blocks.size and is_forward_turn_forbidden(blocks, at + 1)) {
    <g class="no-turn" transform="translate({margin} {height_of(blocks[at], paper) + 2})">
      <circle r="2.6"/>
      <path d="M-1.8-1.8l3.6 3.6"/>
    </g>
  }
  for place, turn in chapter.report.detours.filter(it => it.detour.from == at) key place {
    is_jump = turn.detour.reason.is_jump
    <g
      class={if is_jump { "jump" } else { "turn-back" }}
      transform="translate({margin} {4 + place * 11})"
    >
      <path d={if is_jump { arrow_ahead } else { arrow_back }}/>
      <text y="7.5">"p. {turn.to_page}"</text>
    </g>
  }
}

pub view Corner(turn: Turn, paper: Paper) {
  verdict = turn.point.verdict()

  <g class="corner" data-verdict={verdict.name} transform="translate({paper.width} {paper.height})">
    <path d="M0-15V0H-15z"/>
    <text x="-17" y="-7">{verdict.label}</text>
  </g>
}

pub view Flag(paper: Paper) {
  <text class="flag" x={paper.width / 2} y="9">"IMPOSSIBLE TO FIT"</text>
}
