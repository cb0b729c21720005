// A songbook builder that puts page turns where the audience won't hear them.
import extra/panes { Pane, Panes }
import widgets/shortcuts
import widgets/tabs
import widgets/toasts
import widgets/tooltips
import ./desk
import ./editor/contents { Contents }
import ./editor/song_editor { SongEditor }
import ./entry
import ./findings/summary { Findings }
import ./keeping
import ./proof/open_book { OpenBook }
import ./proof/printout { Printout }
import ./rules/findings { Place }
import ./toolbar { Toolbar }

// Nothing puts another book on the desk without going by the question.
claim never uses desk.open_book except [keeping.replace_if_agreed]

// The page can't draw while its own call to print is running, so the pages have to be there first.
claim before Window.print() { printout.draw_pages returned _ }

// A wide window shows these side by side, and a narrow one shows one at a time.
table Area | label: Str {
  songs    | "Songs"
  lines    | "Lines"
  pages    | "Proof"
}

const side_by_side = [
  Pane { label: "Songs", size: 236, least: 200, collapses: true },
  Pane { label: "Lines", size: 384, least: 340, collapses: true },
  Pane { label: "Proof", least: 360 },
]

const least_width_for_panes = 1000

var is_wide = has_room_for_panes()
var shown = Area.pages

fn has_room_for_panes() -> Bool { Window.size().0 >= least_width_for_panes }

task follow_window {
  loop {
    await Window.wait_for(["resize"])

    // The other layout has fields of its own.
    if has_room_for_panes() != @is_wide { await entry.finish_number() }
    @is_wide = has_room_for_panes()
  }
}

task tell_of_damage {
  run while desk.is_saved_book_unreadable

  toasts.show(
    "The book that this browser saved can't be read, so this is the sample.",
    kind: :error,
    duration: 0s,
  )
}

fn show(place: Place) {
  desk.choose_block(place.song_id, place.block_id)
  Window.scroll_into_view("open-book")
}

fn edit_block(place: Place) {
  desk.choose_block(place.song_id, place.block_id)
  @shown = :lines
}

view Page() {
  var listener = shortcuts.Listener()

  <div
    on.keydown={
      key = entry.as_shortcut(event)
      if @listener.press(key, toolbar.commands) is some(chosen) { toolbar.perform(chosen) }
    }
    on.focusin={desk.end_typing()}
  >
    <div class="screen">
      <Toolbar/>
      if @is_wide { <SideBySide/> } else { <OneAtATime/> }
      <keeping.Question/>
      <toasts.ToastList/>
      <tooltips.Tooltips/>
    </div>
    <Printout/>
  </div>
}

view SideBySide() {
  <main>
    <Panes panes={side_by_side}>
      view pane(index) { <Work area={Area.all[index]}/> }
    </Panes>
  </main>
}

view OneAtATime() {
  <main class="tabbed">
    <tabs.Tabs
      id="areas"
      aria-label="Views"
      items={Area.all}
      selected={@shown}
      on.select={@shown = value}
    >
      view label(area) { {area.label} }
    </tabs.Tabs>
    <tabs.Panel id="areas" class="panel"><Work key={@shown} area={@shown}/></tabs.Panel>
  </main>
}

view Work(area: Area) {
  <div class="work">
    match area {
      :songs => <Contents on.choose={@shown = :lines}/>
      :lines => <SongEditor/>
      :pages => {
        <OpenBook on.choose={edit_block(value)}/>
        <Findings on.choose={show(value)}/>
      }
    }
  </div>
}
