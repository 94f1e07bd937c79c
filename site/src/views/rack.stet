// The stock and the tubes on a light box, with the targets beside them to compare.
import icons { Icon }
import ../dye
import ../notation
import ../plan { Step, stock }
import ../problem { Problem }
import ../review { Review }
import ../scene { Liquid, Scene }
import ./glassware { Glassware, Kind }
import ./pipette { Pipette }

pub view Rack(problem: Problem, scene: Scene, review: Review?, label: Str) {
  live targets = problem.request.targets
  live count = scene.liquids.size

  <section
    id="rack"
    class="panel light rack"
    class.crowded={@count + @targets.size > 5}
    class.tall={has_a_tall_arch(scene.steps)}
    aria-label="The rack"
  >
    <p class="eyebrow">{label}</p>
    <div class="working" style.flex-grow={@count} style.--places={@count}>
      for i, step in scene.steps key i { <Transfer step={step} tube={i + 1} count={@count}/> }
      for i, liquid in scene.liquids key i {
        <Place
          problem={problem}
          name={notation.title(i)}
          liquid={liquid}
          kind={if i == stock { :vial } else { :tube }}
          mark={mark_for(review, i)}
        />
      }
      if scene.pipette is some(pipette) {
        <Pipette
          across={middle_of(pipette.vessel, @count)}
          is_lowered={pipette.is_lowered}
          is_full={pipette.is_full}
          color={problem.color_at(pipette.load)}
        />
      }
    </div>
    <div class="wanted" style.flex-grow={@targets.size}>
      for target in @targets key target.factor {
        liquid = Liquid { volume: target.amount, factor: target.factor }
        <Place problem={problem} name="Target" liquid={liquid}/>
      }
    </div>
  </section>
}

type Mark = plain | faulty | finished

fn mark_for(review: Review?, vessel: Size) -> Mark {
  found = review else return :plain
  if found.faulty_tubes().has(vessel) { return :faulty }
  if found.finished_tubes().has(vessel) { :finished } else { :plain }
}

view Place(problem: Problem, name: Str, liquid: Liquid, kind: Kind = :tube, mark: Mark = :plain) {
  live share = F64(liquid.volume) / F64(problem.request.kit.capacity)
  live color = liquid.factor.map(it => problem.color_at(it)) else dye.water

  <figure class="place" class.faulty={mark == :faulty} class.finished={mark == :finished}>
    <Glassware kind={kind} share={@share} color={@color}/>
    <figcaption>
      <b>
        if mark == :finished { <Icon name={icons.check}/> }
        if mark == :faulty { <Icon name={icons.triangle_alert}/> }
        {name}
      </b>
      if liquid.factor is some(factor) {
        <span class="strength">{problem.strength_at(factor)}</span>
      } else {
        <span class="strength faint">
          if liquid.volume > 0 { "water" } else { "empty" }
        </span>
      }
      if liquid.volume > 0 or liquid.factor is not none {
        <span class="held faint">{notation.volume(liquid.volume)}</span>
      }
    </figcaption>
  </figure>
}

// How far across the rack the middle of a place is, as a percentage.
fn middle_of(vessel: Size, count: Size) -> F64 { (F64(vessel) + 0.5) * 100.0 / F64(count) }

fn has_a_tall_arch(steps: [Step]) -> Bool {
  for i, step in steps {
    if i + 1 - step.source > 3 { return true }
  }

  false
}

// An arch from the source to the tube. One that passes over other tubes is taller.
view Transfer(step: Step, tube: Size, count: Size) {
  live from = middle_of(step.source, count)
  live label = notation.volume(step.transfer)

  <div
    class="transfer"
    style.left="{@from}%"
    style.width="calc({middle_of(tube, count) - @from}% - 10px)"
    style.height="{14 + 15 * (tube - step.source)}px"
  >
    <span style.--letters={@label.char_count()}>{@label}</span>
  </div>
}
