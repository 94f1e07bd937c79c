// What's under the rack once a plan has been run: her own result, or the problem's working plan.
import icons { Icon }
import widgets/tabs
import ../playback
import ../review { Review }
import ../scene { Frame }
import ../state { Showing }
import ../walkthrough
import ./leaving
import ./ledger_table { LedgerTable }
import ./prose { Prose }
import ./report { Report }

pub view Results(review: Review) {
  if playback.frame is some(frame) and state.showing == :her_plan {
    <Playing frame={frame}/>
  } else {
    <div class="panel results">
      <tabs.Tabs
        id="results"
        aria-label="Plans"
        items={Showing.all}
        selected={state.showing}
        on.select={state.show(value)}
      >
        view label(choice) { {choice.title} }
      </tabs.Tabs>
      <tabs.Panel id="results">
        match state.showing {
          :her_plan => <Report review={review}/>
          :working_plan => <WorkingPlan/>
        }
      </tabs.Panel>
    </div>
    <LedgerTable
      problem={state.problem}
      review={if state.showing == :her_plan { review } else { state.working_review }}
    />
  }
}

view Playing(frame: Frame) {
  <div class="panel playing">
    <p>{frame.caption()}</p>
    <button class="ghost" on.click={playback.stop()}>
      "Skip to the result"<Icon name={icons.fast_forward}/>
    </button>
  </div>
}

view WorkingPlan() {
  <div class="working-plan">
    <header>
      <h2>"One plan that works"</h2>
      <button on.click={leaving.leave_for(none)}>
        "Next problem"<Icon name={icons.arrow_right}/>
      </button>
    </header>
    <p class="strategy"><Prose text={walkthrough.strategy(state.problem)}/></p>
    <ol>
      for i, step in walkthrough.steps(state.problem) key i {
        <li class.current={playback.frame?.tube == i + 1}>
          <b>{step.instruction}</b><p><Prose text={step.reason}/></p>
        </li>
      }
    </ol>
  </div>
}
