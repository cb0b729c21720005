// The proof on paper: every page at its real size, and then the report.
import browser
import ../desk
import ../entry
import ../rules/findings
import ../rules/wording
import ../shown
import ./paper { PaperPage }

// A whole book is a lot to draw, so it's only drawn while the browser is printing.
var is_printing = false

fn draw_pages() {
  @is_printing = true
  await next_draw()
}

// Both events can come before any code has run, so a task that waited for each in turn would miss
// the second.
task follow_printing {
  window.on_beforeprint(_ => @is_printing = true)
  window.on_afterprint(_ => @is_printing = false)
}

pub action print_proof() {
  skip if running

  await entry.finish_number()
  await draw_pages()
  Window.print()
}

pub view Printout() {
  if not @is_printing { return }

  <div class="printout" data-paper={desk.book.format.paper.name}>
    for number in 1..=shown.edition.last_page() {
      <div class="sheet"><PaperPage edition={shown.edition} number={number}/></div>
    }
    <section class="report">
      <h1>"Page turns in {desk.book.title}"</h1>
      <Listing
        title="Impossible to fit"
        items={findings.misfit_rows(shown.edition).map(wording.printed_misfit)}
      />
      <Listing
        title="Warnings"
        items={findings.warning_rows(shown.edition).map(wording.printed_warning)}
      />
      <Listing
        title="Awkward turns"
        items={findings.turn_rows(shown.edition)
          .filter(row => row.verdict.is_trouble)
          .map(wording.printed_turn)}
      />
      <Listing
        title="Repeats that turn back"
        items={findings.turn_back_rows(shown.edition).map(wording.printed_detour)}
      />
      <Listing
        title="Jumps that turn ahead"
        items={findings.jump_rows(shown.edition).map(wording.printed_detour)}
      />
      <Listing
        title="Singing order"
        items={findings.order_rows(shown.edition).map(wording.printed_order)}
        if_none="Every song runs straight through."
      />
    </section>
  </div>
}

view Listing(title: Str, items: List<Text>, if_none: Str = "None.") {
  <h2>{title}</h2>
  <ul>
    if items.is_empty() { <li>{if_none}</li> }
    for at, item in items key at { <li>{item}</li> }
  </ul>
}
