// The book as a singer holds it, with two facing pages.
import icons { Icon }
import extra/zoomable { Zoomable }
import ../desk
import ../rules/findings { Place }
import ../rules/galley { side_of }
import ../shown
import ./caption { Caption }
import ./paper { PaperPage }
import ./strip { Strip }

// The book takes at most this percentage of the window's height, so that the report shows below it.
const tallest = 64

pub view OpenBook(on.choose: Place) {
  paper = desk.book.format.paper
  widest = tallest * 2 * paper.width / paper.height

  <section id="open-book" class="open-book" aria-label="Layout proof">
    <Zoomable
      class="loupe"
      label="Facing pages"
      style.max-width="{widest}dvh"
      most={4.0}
      index={shown.spread}
      count={shown.edition.last_spread() + 1}
      on.swipe={desk.open_at(value)}
    >
      <div class="spread" key={shown.spread} data-turning={shown.turning.name}>
        <Leaf number={shown.spread * 2} on.choose={on.choose(value)}/>
        <Leaf number={shown.spread * 2 + 1} on.choose={on.choose(value)}/>
      </div>
    </Zoomable>
    <Caption/>
    <div class="turner" role="group" aria-label="Pages">
      <button
        class="icon ghost"
        aria-label="Turn back"
        disabled={shown.spread == 0}
        on.click={desk.open_at(shown.spread - 1)}
      >
        <Icon name={icons.chevron_left}/>
      </button>
      <Strip/>
      <button
        class="icon ghost"
        aria-label="Turn the page"
        disabled={shown.spread == shown.edition.last_spread()}
        on.click={desk.open_at(shown.spread + 1)}
      >
        <Icon name={icons.chevron_right}/>
      </button>
    </div>
  </section>
}

view Leaf(number: Size, on.choose: Place) {
  <div class="leaf {side_of(number).name}" class.inside-cover={number == 0}>
    if number > 0 {
      <div class="face">
        <PaperPage
          edition={shown.edition}
          number={number}
          chosen={shown.block_id}
          on.choose={on.choose(value)}
        />
      </div>
    }
  </div>
}
