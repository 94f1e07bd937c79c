// What's under the rack once a plan has been run, and in a job from the start: her own result, or
// the working plan.
import icons { Icon }
import widgets/tabs
import ../playback
import ../review { Review }
import ../scene { Frame }
import ../state { Showing }
import ../walkthrough
import ./briefing { Briefing }
import ./leaving
import ./ledger_table { LedgerTable }
import ./prose { Prose }
import ./report { Report }

pub view Results(review: Review?) {
  live shown = if state.showing == :her_plan { review } else { some(state.working_review) }

  if playback.frame is some(frame) and state.showing == :her_plan {
    <Playing frame={frame}/>
  } else {
    <div class="panel results">
      <tabs.Tabs
        id="results"
        aria-label="Plans"
        items={Showing.all}
        selected={state.showing}
        on.select={state.show(value)}
      >
        view label(choice) { {choice.title} }
      </tabs.Tabs>
      <tabs.Panel id="results">
        // It's only hidden behind the working plan, so that her hints are still out afterward.
        if review is none {
          <div hidden={state.showing != :her_plan}><Briefing key={state.sitting}/></div>
        }
        match state.showing {
          :her_plan => if review is some(ran) { <Report review={ran}/> }
          :working_plan => <WorkingPlan/>
        }
      </tabs.Panel>
    </div>
    if @shown is some(ran) { <LedgerTable problem={state.problem} review={ran}/> }
  }
}

view Playing(frame: Frame) {
  <div class="panel playing">
    <p>{frame.caption()}</p>
    <button class="ghost" on.click={playback.stop()}>
      "Skip to the result"<Icon name={icons.fast_forward}/>
    </button>
  </div>
}

view WorkingPlan() {
  <div class="working-plan">
    <header>
      <h2>"One plan that works"</h2>
      if not state.is_job {
        <button on.click={leaving.leave_for(none)}>
          "Next problem"<Icon name={icons.arrow_right}/>
        </button>
      }
    </header>
    <p class="strategy"><Prose text={walkthrough.strategy(state.problem)}/></p>
    <ol>
      for i, step in walkthrough.steps(state.problem) key i {
        <li class.current={playback.frame?.tube == i + 1}>
          <b>{step.instruction}</b><p><Prose text={step.reason}/></p>
        </li>
      }
    </ol>
  </div>
}
