// What's under the rack before the first run: the rules, and hints for whoever asks.
import icons { Icon }
import ../factor { one_in }
import ../hints
import ../state
import ./bars { Bars }
import ./prose { Prose }

pub view Briefing() {
  var asked: Size = 0
  live all_hints = if state.is_job {
    hints.for_job(state.problem)
  } else {
    hints.for_problem(state.problem, state.ticket.skill)
  }

  <section class="panel briefing" aria-labelledby="briefing-title">
    <h2 id="briefing-title">"Write a plan, then run it"</h2>
    <p>
      "Each tube takes some liquid from the stock or an earlier tube, and some water. There’s no "
      "single answer. Any plan is accepted if it gets these three things right."
    </p>
    <ul class="rules">
      <li>
        <Icon name={icons.droplet}/><b>"The strength"</b><span>"Exactly, with no rounding"</span>
      </li>
      <li>
        <Icon name={icons.test_tube}/>
        <b>"The amount"</b>
        <span>"Or more, left at the end"</span>
      </li>
      <li>
        <Icon name={icons.pipette}/>
        <b>"The equipment"</b>
        <span>"Within all of its limits"</span>
      </li>
    </ul>
    <div class="hints" aria-live="polite">
      for i, hint in @all_hints[..min(@asked, @all_hints.size)] key i {
        <div class="hint">
          <p><Prose text={hint.text}/></p>
          if hint.picture is some(picture) {
            <Bars picture={picture} color={state.problem.color_at(one_in(2))}/>
          }
        </div>
      }
      if @asked < @all_hints.size {
        <button on.click={@asked += 1}>
          <Icon name={icons.lightbulb}/>
          if @asked == 0 { "Show a hint" } else { "Show another hint" }
        </button>
      }
    </div>
  </section>
}
