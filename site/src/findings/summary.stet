// The list of what's still wrong with the book's turns.
import ../desk
import ../rules/findings
import ./tables { Turns, TurnBacks }

pub view Findings(on.choose: findings.Place) {
  var shows_quiet_turns = false
  live turns = findings.turn_rows(desk.edition)
  live awkward = @turns.filter(turn => turn.verdict.is_trouble)
  live turn_backs = findings.turn_back_rows(desk.edition)

  <section class="findings" aria-label="Report">
    <dl class="stats">
      <div><dt>"Pages"</dt><dd>"{desk.edition.last_page()}"</dd></div>
      <div><dt>"Turns in songs"</dt><dd>"{@turns.size}"</dd></div>
      <div><dt>"Awkward turns"</dt><dd>"{@awkward.size}"</dd></div>
      <div><dt>"Turns back"</dt><dd>"{@turn_backs.size}"</dd></div>
    </dl>
    for at, misfit in findings.misfit_rows(desk.edition) key at {
      <div class="alert danger misfit">
        <p>
          <button class="link" on.click={on.choose(misfit.place)}>{misfit.song}</button>
          " is impossible to fit. {misfit.why}"
        </p>
      </div>
    }
    <header>
      <h2>
        if @shows_quiet_turns { "Every turn in a song" } else { "Awkward turns" }
      </h2>
      <label>
        <input type="checkbox" role="switch" checked={edit @shows_quiet_turns}/>
        "Show the quiet turns too"
      </label>
    </header>
    if @turns.is_empty() {
      <p class="all-well">"No song has a turn in the middle."</p>
    } else if @awkward.is_empty() and not @shows_quiet_turns {
      <p class="all-well">"None. Every turn falls in a rest, a pause or loud singing."</p>
    } else {
      <Turns
        rows={if @shows_quiet_turns { @turns } else { @awkward }}
        on.choose={on.choose(value)}
      />
    }
    <header><h2>"Repeats that turn back"</h2></header>
    if @turn_backs.is_empty() {
      <p class="all-well">"None. Every repeat stays in view."</p>
    } else {
      <TurnBacks rows={@turn_backs} on.choose={on.choose(value)}/>
    }
  </section>
}
