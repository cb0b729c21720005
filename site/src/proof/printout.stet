// The proof on paper: every page at its real size, and then the report.
import browser
import ../desk
import ../entry
import ../rules/findings
import ../shown
import ./paper { PaperPage }

// A whole book is a lot to draw, so it's only drawn while the browser is printing.
var is_printing = false

fn draw_pages() {
  @is_printing = true
  await next_draw()
}

// Both events can come before any code has run, so a task that waited for each in turn would miss
// the second.
task follow_printing {
  window.on_beforeprint(_ => @is_printing = true)
  window.on_afterprint(_ => @is_printing = false)
}

pub action print_proof() {
  skip if running

  await entry.finish_number()
  await draw_pages()
  Window.print()
}

pub view Printout() {
  if not @is_printing { return }

  <div class="printout" data-paper={desk.book.format.paper.name}>
    for number in 1..=shown.edition.last_page() {
      <div class="sheet"><PaperPage edition={shown.edition} number={number}/></div>
    }
    <section class="report">
      <h1>"Page turns in {desk.book.title}"</h1>
      <Listing
        title="Impossible to fit"
        items={findings.misfit_rows(shown.edition).map(row => "{row.song}. {row.why}")}
      />
      <Listing
        title="Warnings"
        items={findings.warning_rows(shown.edition).map(row => "{row.song}. {row.text}")}
      />
      <Listing
        title="Awkward turns"
        items={findings.turn_rows(shown.edition)
          .filter(row => row.verdict.is_trouble)
          .map(turn_sentence)}
      />
      <Listing
        title="Repeats that turn back"
        items={findings.turn_back_rows(shown.edition).map(detour_sentence)}
      />
      <Listing
        title="Jumps that turn ahead"
        items={findings.jump_rows(shown.edition).map(detour_sentence)}
      />
      <Listing
        title="Singing order"
        items={findings.order_rows(shown.edition).map(row => "{row.song}. Sung: {row.order}")}
        if_none="Every song runs straight through."
      />
    </section>
  </div>
}

fn turn_sentence(row: findings.TurnRow) -> Text {
  "Page {row.from_page} to {row.from_page + 1}: {row.song}, after {row.after}. {row.verdict.label}: {row.choir}."
}

fn detour_sentence(row: findings.DetourRow) -> Text {
  way = if row.is_jump { "on" } else { "back" }
  leaves = row.leaves.with_noun("leaf", "leaves")
  verdict = "{row.verdict.label}, {row.rustle}%: {row.choir}"
  "Page {row.from_page} {way} to {row.to_page}, {leaves}: {row.song}. {row.route}. {verdict}."
}

view Listing(title: Str, items: List<Text>, if_none: Str = "None.") {
  <h2>{title}</h2>
  <ul>
    if items.is_empty() { <li>{if_none}</li> }
    for at, item in items key at { <li>{item}</li> }
  </ul>
}
