// Says what happens when the singers turn from the pages that are open.
import icons { Icon }
import ../rules/wording
import ../shown
import ../sound/choir

pub view Caption() {
  <div class="caption">
    if shown.edition.turn_after(shown.spread * 2 + 1) is some(turn) {
      verdict = turn.point.verdict()
      <p>
        "The next turn: "
        <b data-verdict={verdict.name}>{verdict.label}</b>
        " · {wording.circumstances(turn.point)}"
      </p>
      if turn.point.ending is some(ending) {
        <button class="small" disabled={choir.play_turn.running} on.click={choir.play_turn(ending)}>
          <Icon name={icons.volume_2}/>"Hear it"
        </button>
      }
    } else if shown.spread == shown.edition.last_spread() {
      <p>"This is the end of the book."</p>
    } else {
      <p>"The next turn comes before a song, while nobody is singing."</p>
    }
  </div>
}
