// The whole book in miniature, with a dot for each turn in the middle of a song.
import ../desk
import ../rules/edition { Edition }
import ../rules/measure { side_margin, top_margin, width_on }
import ../rules/spacing { tops_on }
import ../rules/wording
import ../shown

pub view Strip() {
  task keep_in_sight {
    restart on shown.spread

    await next_draw()
    Window.scroll("strip", max(shown.spread - 3, 0) * spread_pitch, 0)
  }

  <ol id="strip" class="strip" aria-label="Every spread">
    for spread in 0..=shown.edition.last_spread() {
      <li style.width="{spread_pitch}px">
        <button
          class="plain"
          aria-label={wording.spread_name(spread)}
          aria-current={spread == shown.spread}
          on.click={desk.open_at(spread)}
        >
          <Miniature edition={shown.edition} number={spread * 2}/>
          <Miniature edition={shown.edition} number={spread * 2 + 1}/>
        </button>
        if shown.edition.turn_after(spread * 2 + 1) is some(turn) {
          verdict = turn.point.verdict()
          <span
            class="dot"
            data-verdict={verdict.name}
            data-tip="Turn: {verdict.label}"
            role="img"
            aria-label="Turn: {verdict.label}"
          ></span>
        }
      </li>
    }
  </ol>
}

// From one spread to the next, in pixels.
const spread_pitch = 60

view Miniature(edition: Edition, number: Size) {
  paper = edition.book.format.paper

  <svg viewBox="0 0 {paper.width} {paper.height}" class.absent={number == 0} aria-hidden="true">
    if number == 1 {
      <rect class="belt" y="30" width={paper.width} height="16"/>
    }
    if edition.sheet(number) is some(sheet) {
      galley = edition.chapters[sheet.chapter].setting.galley
      for place, top in tops_on(galley, sheet.page) key place {
        <rect
          class.chosen={sheet.chapter == shown.song_at}
          x={side_margin}
          y={top_margin + top}
          width={width_on(paper)}
          height={galley.slugs[sheet.page.from + place].height - 4}
        />
      }
    }
  </svg>
}
