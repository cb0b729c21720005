// What the editor should know about the chosen song: slips in its marks, and a change that helps.
import icons { Icon }
import ../desk
import ../rules/advice { advise, trim_lines }
import ../rules/book { Song }
import ../rules/wording

pub view Tips(song: Song) {
  live found = advise(desk.edition, desk.song_at)

  if @found is some(advice) {
    <div class="tip advice">
      <Icon name={icons.lightbulb}/>
      <p>
        "With each line {advice.trim} mm shorter, this song has "
        if advice.problems_left == 0 { "nothing" } else { "only {advice.problems_left}" }
        " to check."
      </p>
      <button
        class="small"
        on.click={desk.change_song(song.id, it => trim_lines(edit it, advice.trim))}
      >
        "Trim them"
      </button>
    </div>
  }
  for at, slip in wording.slips_in(song.blocks) key at {
    <div class="tip slip"><Icon name={icons.triangle_alert}/><p>{slip}</p></div>
  }
}
