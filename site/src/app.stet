import ./playback
import ./state
import ./views/plan_form { PlanForm }
import ./views/rack { Rack }
import ./views/request_card { RequestCard }
import ./views/results { Results }

view Page() {
  live announcement = match state.review {
    some(_) if playback.frame is not none => "Running the plan."
    some(review) if review.is_accepted() => "The plan was accepted."
    some(_) => "The plan wasn’t accepted. The reasons are under Result."
    none => ""
  }

  <div class="page">
    <header class="masthead">
      <h1><img src="/icon.svg" alt=""/>"Dilution Ladder"</h1>
    </header>
    <main>
      <div class="column">
        <RequestCard/>
        <PlanForm key={state.ticket.seed}/>
      </div>
      <div class="column">
        <Rack
          problem={state.problem}
          scene={state.rack}
          faulty_tubes={if state.showing == :her_plan { state.faulty_tubes } else { [] }}
          label={state.showing.title}
        />
        if state.review is some(review) { <Results review={review}/> }
      </div>
    </main>
    <p class="sr-only" role="status">{@announcement}</p>
  </div>
}
