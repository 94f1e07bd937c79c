// What has to be made, and what there is to make it with.
import colors { Color }
import icons { Icon }
import ../factor { undiluted }
import ../notation { volume }
import ../plan { max_tubes }
import ../state
import ./job_form { JobButton }
import ./leaving

pub view RequestCard() {
  live kit = state.problem.request.kit
  live liquid = if state.is_job { "your stock" } else { "the {state.problem.dye.title}" }
  live is_repeat = state.review is none and state.progress.repeats_owed(state.ticket.skill) > 0

  <section class="panel request" aria-labelledby="request-title">
    <header>
      if state.is_job {
        <p class="eyebrow">"Your own job"</p>
        <button class="ghost small" on.click={leaving.leave_for(none)}>
          "Back to practice"<Icon name={icons.arrow_right}/>
        </button>
      } else {
        <p class="eyebrow">"{state.ticket.skill.title} · Level {state.ticket.level}"</p>
        if @is_repeat { <span class="badge warning">"Again"</span> }
        <button
          class="ghost small"
          aria-label="Skip this problem"
          on.click={leaving.leave_for(none)}
        >
          "Skip"<Icon name={icons.skip_forward}/>
        </button>
      }
    </header>
    <h2 id="request-title" tabindex="-1">"Dilute {@liquid} to make"</h2>
    <ul class="targets">
      for target in state.problem.request.targets key target.factor {
        <li>
          <Swatch color={state.problem.color_at(target.factor)}/>
          <strong>"{volume(target.amount)} at {state.problem.strength_at(target.factor)}"</strong>
          // From the second level on, finding the factor is part of the problem.
          if state.ticket.level == 1 and not state.is_job {
            <span class="badge">{notation.ratio(target.factor)}</span>
          }
        </li>
      }
    </ul>
    <dl class="kit">
      <div>
        <dt>"Stock"</dt>
        <dd>{state.problem.strength_at(undiluted)}</dd>
        <dd>"{volume(@kit.stock_volume)} in the vial"</dd>
      </div>
      <div><dt>"Pipette"</dt><dd>{volume(@kit.pipette_min)}</dd><dd>"at the least"</dd></div>
      <div>
        <dt>"{max_tubes} tubes"</dt><dd>{volume(@kit.capacity)}</dd><dd>"each, at most"</dd>
      </div>
    </dl>
    <JobButton key={state.fresh_starts}/>
  </section>
}

pub view Swatch(color: Color) {
  <span class="swatch" style.background-color="{color}"></span>
}
