// The report's tables. A song's name in any of them opens the line that the row is about.
// `in-pane` makes their rows into cards whenever the pane is narrow, however wide the window is.
import extra/data_table { column }
import ../rules/findings { Place, DetourRow, TurnRow }
import ../rules/rustle { Verdict }
import ../rules/wording

pub view Turns(rows: List<TurnRow>, on.choose: Place) {
  live columns = [
    column("song", "Song", also_shows: ["after"]),
    column("from_page", "Pages", width: 150, cell_class: "wrap"),
    column("verdict", "Turn", width: 250, also_shows: ["choir"]),
    column("rustle", "Rustle", width: 80, numeric: true),
  ]
  live table = data_table.table(rows, row => "{row.from_page}", @columns, is_paged: false)

  <data_table.Table table={@table} label="Turns" class="turns in-pane">
    view cell(row, field) {
      match field {
        "song" => {
          <button class="link" on.click={on.choose(row.place)}>{row.song}</button>
          <small>{wording.turn_after_link(row)}</small>
        }
        "from_page" => "{row.from_page} → {row.from_page + 1}"
        "verdict" => <Judgment verdict={row.verdict} choir={row.choir}/>
        else => "{row.rustle}%"
      }
    }
  </data_table.Table>
}

// This is for the repeats that turn back, or for the jumps that turn ahead.
pub view Detours(rows: List<DetourRow>, label: Str, is_ahead: Bool, on.choose: Place) {
  live columns = [
    column("song", "Song", also_shows: ["route"]),
    column("from_page", "From page", width: 110, numeric: true),
    column(
      "to_page",
      if is_ahead { "On to page" } else { "Back to page" },
      width: 120,
      numeric: true,
    ),
    column("leaves", "Leaves", width: 85, numeric: true),
    column("verdict", "Turn", width: 195, cell_class: "wrap", also_shows: ["choir"]),
    column("rustle", "Rustle", width: 80, numeric: true),
  ]
  live table =
    data_table.table(rows, row => "{row.place.block_id} {row.route}", @columns, is_paged: false)

  <data_table.Table
    table={@table}
    label={label}
    class={if is_ahead { "jumps in-pane" } else { "turn-backs in-pane" }}
  >
    view cell(row, field) {
      match field {
        "song" => {
          <button class="link" on.click={on.choose(row.place)}>{row.song}</button>
          <small>{wording.detour_after_link(row)}</small>
        }
        "verdict" => <Judgment verdict={row.verdict} choir={row.choir}/>
        "rustle" => "{row.rustle}%"
        else => "{@table.cell_text(row, field)}"
      }
    }
  </data_table.Table>
}

view Judgment(verdict: Verdict, choir: Str) {
  <b data-verdict={verdict.name}>{verdict.label}</b>
  <small>" {choir}"</small>
}
