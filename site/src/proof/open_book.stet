// The book as a singer holds it, with two facing pages.
import icons { Icon }
import ../desk
import ./paper { PaperPage }
import ./strip { Strip }

pub view OpenBook() {
  left = desk.spread * 2

  <section id="open-book" class="open-book" aria-label="Layout proof">
    <div class="spread" key={desk.spread}>
      <div class="leaf left" class.absent={left == 0}>
        if left > 0 { <PaperPage edition={desk.edition} number={left}/> }
      </div>
      <div class="leaf right"><PaperPage edition={desk.edition} number={left + 1}/></div>
    </div>
    <div class="turner" role="group" aria-label="Pages">
      <button
        class="icon ghost"
        aria-label="Turn back"
        disabled={desk.spread == 0}
        on.click={desk.open_at(desk.spread - 1)}
      >
        <Icon name={icons.chevron_left}/>
      </button>
      <Strip/>
      <button
        class="icon ghost"
        aria-label="Turn the page"
        disabled={desk.spread == desk.edition.last_spread()}
        on.click={desk.open_at(desk.spread + 1)}
      >
        <Icon name={icons.chevron_right}/>
      </button>
    </div>
  </section>
}
