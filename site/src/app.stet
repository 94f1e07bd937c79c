import widgets/dialog
import ./state
import ./views/briefing { Briefing }
import ./views/plan_form { PlanForm }
import ./views/progress_panel { ProgressPanel }
import ./views/rack { Rack }
import ./views/request_card { RequestCard }
import ./views/results { Results }

// Progress is only ever erased after she has said yes to that very question. Nothing else writes
// to the browser's storage but `state.save`, which keeps her progress.
claim before state.erase_progress() { dialog.confirm(title: "Start over?") returned true }
claim never uses Storage except [Storage.get, state.save, state.erase_progress]

view Page() {
  live announcement = match state.review {
    some(_) if state.is_running => "Running the plan."
    some(review) if review.is_accepted() => "The plan was accepted."
    some(_) => "The plan wasn’t accepted. The reasons are under Result."
    none => ""
  }

  <div class="page">
    <header class="masthead">
      <h1><img src="/icon.svg" alt=""/>"Dilution Ladder"</h1>
      <p>"Plan the transfers, watch them run, and see where the dye goes."</p>
    </header>
    if state.is_unreadable {
      <p class="alert warning unreadable" role="alert">
        "What this browser had saved couldn’t be read, so your plan and progress are starting afresh."
      </p>
    }
    <main>
      <div class="column">
        <RequestCard/>
        <PlanForm key={state.sitting}/>
        <ProgressPanel/>
      </div>
      <div class="column" tabindex="-1">
        <Rack
          problem={state.problem}
          scene={state.rack}
          review={state.rack_review}
          label={state.showing.title}
        />
        if state.review is not none or state.is_job {
          <Results review={state.review}/>
        } else {
          <Briefing key={state.sitting}/>
        }
      </div>
    </main>
    <dialog.ConfirmDialog/>
    <p class="sr-only" role="status">{@announcement}</p>
  </div>
}
