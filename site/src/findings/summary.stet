// The list of what's still wrong with the book's turns.
import ../rules/brimful
import ../rules/findings
import ../rules/wording
import ../shown
import ./tables { Detours, Turns }

pub view Findings(on.choose: findings.Place) {
  var shows_quiet_turns = false
  live turns = findings.turn_rows(shown.edition)
  live awkward = @turns.filter(turn => turn.verdict.is_trouble)
  live turn_backs = findings.turn_back_rows(shown.edition)
  live jumps = findings.jump_rows(shown.edition)
  live filled = brimful.tally(shown.edition)

  <section class="findings" aria-label="Report">
    <dl class="stats">
      <Figure label="Pages" count={shown.edition.last_page()} if_filled={@filled.pages}/>
      <Figure label="Turns in songs" count={@turns.size} if_filled={@filled.turns}/>
      <Figure label="Awkward turns" count={@awkward.size} if_filled={@filled.awkward_turns}/>
      <Figure label="Turns back" count={@turn_backs.size} if_filled={@filled.turn_backs}/>
      <Figure label="Jumps ahead" count={@jumps.size} if_filled={@filled.jumps}/>
    </dl>
    for at, misfit in findings.misfit_rows(shown.edition) key at {
      <div class="alert danger misfit">
        <p>
          <button class="link" on.click={on.choose(misfit.place)}>{misfit.song}</button>
          {wording.misfit_after_link(misfit)}
        </p>
      </div>
    }
    for at, warning in findings.warning_rows(shown.edition) key at {
      <div class="alert warning">
        <p>
          <button class="link" on.click={on.choose(warning.place)}>{warning.song}</button>
          {wording.warning_after_link(warning)}
        </p>
      </div>
    }
    <header>
      <h2>
        if @shows_quiet_turns { "Every turn in a song" } else { "Awkward turns" }
      </h2>
      <label>
        <input type="checkbox" role="switch" checked={edit @shows_quiet_turns}/>
        "Show the quiet turns too"
      </label>
    </header>
    if @turns.is_empty() {
      <p class="all-well">"No song has a turn in the middle."</p>
    } else if @awkward.is_empty() and not @shows_quiet_turns {
      <p class="all-well">"None. Every forward turn falls in a rest, a pause or loud singing."</p>
    } else {
      <Turns
        rows={if @shows_quiet_turns { @turns } else { @awkward }}
        on.choose={on.choose(value)}
      />
    }
    <header><h2>"Repeats that turn back"</h2></header>
    if @turn_backs.is_empty() {
      <p class="all-well">"None. Every repeat stays in view."</p>
    } else {
      <Detours
        rows={@turn_backs}
        label="Repeats that turn back"
        is_ahead={false}
        on.choose={on.choose(value)}
      />
    }
    <header><h2>"Jumps that turn ahead"</h2></header>
    if @jumps.is_empty() {
      <p class="all-well">"None. No jump to a second ending or a coda needs a turn."</p>
    } else {
      <Detours
        rows={@jumps}
        label="Jumps that turn ahead"
        is_ahead={true}
        on.choose={on.choose(value)}
      />
    }
  </section>
}

view Figure(label: Str, count: Int, if_filled: Int) {
  <div>
    <dt>{label}</dt>
    <dd>"{count}"</dd>
    <dd class="muted if-filled">"{if_filled} if pages were just filled"</dd>
  </div>
}
