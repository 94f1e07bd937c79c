// How far she has come in each skill, which mistakes are due to come back, and which pipette she
// practices with.
import ../minimum { Minimum }
import ../progress { repeats, wins_to_master }
import ../skill { Skill, max_level }
import ../state
import ./leaving

pub view ProgressPanel() {
  <section class="panel progress" aria-labelledby="progress-title">
    <h2 id="progress-title">"Your progress"</h2>
    if Skill.all.all(skill => state.progress.has_mastered(skill)) {
      <p class="alert success">
        "You’ve mastered all three. The problems keep coming, at the top level."
      </p>
    }
    <ul>
      for skill in Skill.all { <SkillRow skill={skill}/> }
    </ul>
    <MinimumChoice/>
    <p class="note">
      "A problem is a win if your first run works. A mistake comes back until you’ve won {repeats} "
      "problems of its kind. "
      <button class="link" on.click={leaving.start_over()}>"Start over"</button>
    </p>
  </section>
}

view MinimumChoice() {
  <div class="minimum">
    <label for="minimum">"My pipette’s minimum"</label>
    <select
      id="minimum"
      aria-describedby="minimum-pending"
      value={state.chosen_minimum}
      on.change={state.choose(value)}
    >
      for minimum in Minimum.all {
        <option value={minimum.name}>{minimum.label()}</option>
      }
    </select>
    <span id="minimum-pending" class="pending" aria-live="polite">
      if state.is_choice_pending { "From your next problem" }
    </span>
  </div>
}

view SkillRow(skill: Skill) {
  live wins = min(state.progress.wins(skill), wins_to_master)
  live owed = state.progress.repeats_owed(skill)

  <li>
    <div>
      <b>{skill.title}</b>
      <span class="standing" class.owed={@owed > 0}>
        if @owed > 0 {
          "Coming back, {@owed.with_noun("win", "wins")} to clear"
        } else if state.progress.has_mastered(skill) {
          "Mastered"
        } else {
          "Level {state.progress.level(skill)} of {max_level}"
        }
      </span>
    </div>
    <span class="drops" role="img" aria-label="{@wins} of {wins_to_master} wins">
      for i in 0..wins_to_master { <span class="drop" class.earned={i < @wins}></span> }
    </span>
    <button
      class="ghost small"
      aria-label="Practice {skill.title}"
      on.click={leaving.leave_for(skill)}
    >
      "Practice"
    </button>
  </li>
}
