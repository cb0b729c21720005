// What's said under the chosen song's lines: an offer to trim them, its warnings, and then its
// tips.
import icons { Icon }
import ../desk
import ../rules/advice { advise, trim_lines }
import ../rules/edition { Chapter }
import ../rules/tips { tips_in }
import ../rules/wording
import ../shown

pub view Remarks(chapter: Chapter) {
  live song = chapter.setting.song
  live offer = advise(shown.edition, shown.song_at)
  live warnings = chapter.report.warnings.map(it => wording.warning_text(@song.blocks, it))
  live tips = tips_in(@song.blocks).map(it => wording.tip_text(@song.blocks, it))

  if @offer is none and @warnings.is_empty() and @tips.is_empty() { return }

  <div class="remarks">
    if @offer is some(advice) {
      <div class="remark advice">
        <Icon name={icons.lightbulb}/>
        <p>{wording.advice_text(advice)}</p>
        <button
          class="small"
          on.click={desk.change_song(@song.id, it => trim_lines(edit it, advice.trim))}
        >
          "Trim them"
        </button>
      </div>
    }
    for at, text in @warnings key at { <Remark kind="warning" text={text}/> }
    for at, text in @tips key at { <Remark kind="tip" text={text}/> }
  </div>
}

view Remark(kind: Str, text: Str) {
  <div class="remark" data-kind={kind}><Icon name={icons.triangle_alert}/><p>{text}</p></div>
}
