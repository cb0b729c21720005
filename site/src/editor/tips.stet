// What the editor should know about the chosen song: slips in its marks, and a change that helps.
import icons { Icon }
import ../desk
import ../rules/advice { advise, trim_lines }
import ../rules/edition { Chapter }
import ../rules/wording
import ../shown

pub view Tips(chapter: Chapter) {
  live song = chapter.setting.song
  live found = advise(shown.edition, shown.song_at)
  live slips = chapter.report.warnings.map(warning => wording.warning_text(@song.blocks, warning))
    + wording.slips_in(@song.blocks)

  if @found is none and @slips.is_empty() { return }

  <div class="tips">
    if @found is some(advice) {
      <div class="tip advice">
        <Icon name={icons.lightbulb}/>
        <p>
          "With each line {advice.trim} mm shorter, this song has "
          if advice.problems_left == 0 { "nothing" } else { "only {advice.problems_left}" }
          " to check."
        </p>
        <button
          class="small"
          on.click={desk.change_song(@song.id, it => trim_lines(edit it, advice.trim))}
        >
          "Trim them"
        </button>
      </div>
    }
    for at, slip in @slips key at {
      <div class="tip slip"><Icon name={icons.triangle_alert}/><p>{slip}</p></div>
    }
  </div>
}
