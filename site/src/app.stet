import ./state
import ./views/ledger_table { LedgerTable }
import ./views/plan_form { PlanForm }
import ./views/rack { Rack }
import ./views/report { Report }
import ./views/request_card { RequestCard }

view Page() {
  <div class="page">
    <header class="masthead">
      <h1><img src="/icon.svg" alt=""/>"Dilution Ladder"</h1>
    </header>
    <main>
      <div class="column">
        <RequestCard/>
        <PlanForm key={state.ticket.seed}/>
      </div>
      <div class="column">
        <Rack problem={state.problem} scene={state.rack} faulty_tubes={state.faulty_tubes}/>
        if state.review is some(review) {
          <Report review={review}/>
          <LedgerTable problem={state.problem} review={review}/>
        }
      </div>
    </main>
  </div>
}
