// One block in the editor's list. It's a summary, which opens into fields when it's chosen.
// The summary shows the song as it was laid out, and the fields find the current one themselves.
import icons { Icon }
import ../desk
import ../rules/book { Block, Line, shows_tick }
import ../rules/edition { Chapter }
import ../rules/endings { Brackets, brackets_over }
import ../rules/measure
import ../rules/repeats { can_be_marked }
import ../rules/wording
import ../shown
import ./block_fields { BlockFields }

pub view BlockRow(chapter: Chapter, at: Size) {
  live song = chapter.setting.song
  live block = @song.blocks[at]
  live name = wording.block_name(@song.blocks, at)
  live is_chosen = shown.block_id == @block.id

  task keep_in_sight {
    run while @is_chosen

    await next_draw()
    Window.scroll_into_view("block-{@block.id}")
  }

  <div id="block-{@block.id}" class="block-row" class.chosen={@is_chosen}>
    <PageStart chapter={chapter} at={at}/>
    <div class="summary">
      <button
        class="plain opener"
        aria-label="Edit {@name}"
        aria-expanded={@is_chosen}
        on.click={desk.choose_block(@song.id, if @is_chosen { none } else { @block.id })}
      >
        <span class="words"><b>{@name}</b>" "{@block.text}</span>
        <small class="facts">
          <span>"{measure.height_of(@block, chapter.setting.format.paper)} mm"</span>
          if @block.kind is :music(line) {
            <LineFacts line={line} brackets={brackets_over(chapter.endings, at)}/>
          }
          if @block.kind is :verse(true) { <span class="repeat">"needs the music"</span> }
          if shows_tick(@song.blocks, at) { <span class="new-page">"new page"</span> }
        </small>
      </button>
      if can_be_marked(@song.blocks, at) { <NoTurnButton block={@block} name={@name}/> }
    </div>
    if @is_chosen { <BlockFields at={at} name={@name}/> }
  </div>
}

view LineFacts(line: Line, brackets: Brackets) {
  <i class="dynamic">{line.dynamic.name}</i>
  if line.closing_rest > 0 { <span class="rest">"{line.closing_rest}-beat rest"</span> }
  if line.has_segno { <span class="repeat">"segno"</span> }
  if line.starts_coda { <span class="repeat">"coda"</span> }
  if brackets.is_second { <span class="repeat">"second ending"</span> }
  if line.starts_first_ending { <span class="repeat">"first ending"</span> }
  if line.opens_repeat { <span class="repeat">"‖: repeat"</span> }
  if line.closes_repeat { <span class="repeat">"repeat :‖"</span> }
  if line.leap != :onward { <span class="repeat">{line.leap.sign}</span> }
}

view NoTurnButton(block: Block, name: Str) {
  <button
    class="icon ghost small forbid"
    aria-label="No turn after {name}"
    aria-pressed={block.forbids_turn}
    data-tip={
      if block.forbids_turn { "Allow a turn after this" } else { "Forbid a turn after this" }
    }
    on.click={desk.change_block(block.id, it => it.forbids_turn = not it.forbids_turn)}
  >
    <Icon name={icons.ban}/>
  </button>
}

// Shows where the builder has begun a page, and how good the turn that reaches it is.
view PageStart(chapter: Chapter, at: Size) {
  number = chapter.setting.page_of(at)

  if at > 0 and chapter.setting.page_of(at - 1) == number { return }

  verdict = chapter.report.turns.first_where(turn => turn.before == at)?.point.verdict()

  <p class="page-start" data-verdict={verdict?.name}>
    if verdict is some(it) { "Turn to page {number} · {it.label}" } else { "Page {number}" }
  </p>
}
