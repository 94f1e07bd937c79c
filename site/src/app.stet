import icons { Icon }
import ./playback
import ./scene { Frame }
import ./state
import ./views/ledger_table { LedgerTable }
import ./views/plan_form { PlanForm }
import ./views/rack { Rack }
import ./views/report { Report }
import ./views/request_card { RequestCard }

view Page() {
  live announcement = match state.review {
    some(_) if playback.frame is not none => "Running the plan."
    some(review) if review.is_accepted() => "The plan was accepted."
    some(_) => "The plan wasn’t accepted. The reasons are under Result."
    none => ""
  }

  <div class="page">
    <header class="masthead">
      <h1><img src="/icon.svg" alt=""/>"Dilution Ladder"</h1>
    </header>
    <main>
      <div class="column">
        <RequestCard/>
        <PlanForm key={state.ticket.seed}/>
      </div>
      <div class="column">
        <Rack problem={state.problem} scene={state.rack} faulty_tubes={state.faulty_tubes}/>
        if playback.frame is some(frame) {
          <Playing frame={frame}/>
        } else if state.review is some(review) {
          <Report review={review}/>
          <LedgerTable problem={state.problem} review={review}/>
        }
      </div>
    </main>
    <p class="sr-only" role="status">{@announcement}</p>
  </div>
}

view Playing(frame: Frame) {
  <div class="panel playing">
    <p>{frame.caption()}</p>
    <button class="ghost" on.click={playback.stop()}>
      "Skip to the result"<Icon name={icons.fast_forward}/>
    </button>
  </div>
}
