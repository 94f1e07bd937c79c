// Plays a plan on the rack, one movement of the pipette at a time.
import ./plan { Plan }
import ./scene { Frame, Phase }

// This is none when nothing is playing.
pub var frame: Frame? = none

// Plays the tubes from `first` to `last`, unless the device asks for less motion.
pub action play(take plan: Plan, first: Size, last: Size) {
  restart if running

  if not Window.matches_media("(prefers-reduced-motion: reduce)") {
    for tube in first..=last {
      for phase in Phase.all {
        @frame = Frame { plan, tube, phase }
        await sleep(phase.duration)
      }
    }
  }

  @frame = none
}

pub fn stop() {
  play.stop()
  @frame = none
}
