// What the page has to say about the last run.
import icons { Icon }
import ../review { Review }
import ../state

pub view Report(review: Review) {
  <section class="panel report" aria-label="Result">
    <header class="verdict" class.accepted={review.is_accepted()}>
      <Icon name={if review.is_accepted() { icons.circle_check } else { icons.search }}/>
      <h2>
        if review.is_accepted() { "Plan accepted" } else { "Not there yet" }
      </h2>
      if state.stage != :open {
        <button class="primary" on.click={state.next_problem()}>
          "Next problem"<Icon name={icons.arrow_right}/>
        </button>
      }
    </header>
    if state.is_edited_since_run {
      <p class="stale">"You’ve changed the plan since this run. Run it again to check it."</p>
    }
  </section>
}
