// The ways to leave a problem. Each asks first if something would be lost.
import widgets/dialog
import ../skill { Skill }
import ../state

// With no skill, the page chooses one.
pub action leave_for(skill: Skill?) {
  skip if running

  if not await may_leave() { return }
  state.move_on(skill)
  Window.focus("request-title")
}

// Asks her first, if she has a plan that she hasn't run.
pub fn may_leave() -> Bool {
  if not state.has_unfinished_work { return true }
  title = if state.is_job { "Leave this job?" } else { "Leave this problem?" }
  detail = "You haven’t run this plan yet, and it won’t be kept."
  await dialog.confirm(title, detail: detail, accept: "Leave it")
}

pub action start_over() {
  skip if running

  detail = "This erases all the wins and mistakes that this browser has kept."
  if await dialog.confirm(
    "Start over?",
    detail: detail,
    accept: "Erase my progress",
    is_destructive: true,
  ) {
    state.erase_progress()
    Window.focus("request-title")
  }
}
