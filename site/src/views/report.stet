// What the page has to say about the last run.
import icons { Icon }
import ../factor { one_in }
import ../findings/finding { Finding }
import ../notation
import ../progress { repeats }
import ../review { Review }
import ../session { Stage }
import ../state
import ./bars { Bars }
import ./leaving
import ./prose { Prose }

pub view Report(review: Review) {
  <section class="report" aria-label="Result">
    <header class="verdict" class.accepted={review.is_accepted()}>
      <Icon name={if review.is_accepted() { icons.circle_check } else { icons.search }}/>
      <h2>
        if review.is_accepted() { "Plan accepted" } else { "Not there yet" }
      </h2>
      if state.stage != :open and not state.is_job {
        <button class="primary" on.click={leaving.leave_for(none)}>
          "Next problem"<Icon name={icons.arrow_right}/>
        </button>
      }
    </header>
    if state.is_edited_since_run {
      <p class="stale">"You’ve changed the plan since this run. Run it again to check it."</p>
    }
    if review.is_accepted() {
      <p class="delivered">
        "You made {notation.listed(finding.deliveries(state.problem, review))}, within every limit."
      </p>
    }
    for i, found in finding.findings(state.problem, review) key i { <FindingCard found={found}/> }
    if consequence(state.stage, review, state.is_job) is some(text) {
      <p class="consequence">{text}</p>
    }
    if state.is_job {
      <p class="consequence">"A job earns no win and clears no repeat."</p>
    }
  </section>
}

// What this run means for the problems to come.
fn consequence(stage: Stage, review: Review, is_job: Bool) -> Text? {
  slips = review.slips().map(skill => "“{skill.title}”")
  match stage {
    :open if slips.is_empty() => none
    :open =>
      "{notation.listed(slips)} will come back until you’ve won {repeats} problems of that kind."
    _ if not review.is_accepted() => "You’ve already solved this one, so this run isn’t counted."
    _ if is_job => none
    :won => "Your first run worked, so this problem is a win."
    :solved => "You got there. The next one is a win if its first run works."
  }
}

view FindingCard(found: Finding) {
  <article class="finding">
    <h3>{found.heading}</h3>
    <p class="detail"><Prose text={found.detail}/></p>
    if found.picture is some(picture) {
      <Bars picture={picture} color={state.problem.color_at(one_in(2))}/>
    }
    <p class="advice">
      <Icon name={icons.corner_down_right}/><span><Prose text={found.advice}/></span>
    </p>
  </article>
}
