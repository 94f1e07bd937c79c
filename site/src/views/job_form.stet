// Where a technician gives the figures of a job of her own.
import icons { Icon }
import widgets/dialog
import ../figures { Fault, Field, Refusal, TypedStrength }
import ../notation { volume }
import ../plan { max_tubes }
import ../state
import ../strength { Unit }
import ./leaving
import ./prose { Prose }

pub view JobButton() {
  var is_open = false

  <button class="opener small" on.click={@is_open = true}>
    if state.is_job {
      <Icon name={icons.pencil}/>"Change the figures"
    } else {
      <Icon name={icons.flask_conical}/>"Your own job"
    }
  </button>
  if @is_open { <JobForm on.close={@is_open = false}/> }
}

view JobForm(on.close) {
  var typed = state.last_figures

  // Bad fields are pointed out once she has tried to open the job, and not while she's first
  // typing.
  var refusal: Refusal? = none
  live faults = if @refusal is none { [] } else { @typed.faults() }

  action open() {
    skip if running

    figures = @typed
    job = figures.job() catch why {
      @refusal = why
      return Window.focus(figures.faults().first().map(it => id_of(it.field)) else "job-refusal")
    }

    @refusal = none

    // A job that's changed keeps her plan, so there's nothing to ask.
    if not state.is_job and not await leaving.may_leave() { return }
    state.start_job(job, figures)
    await on.close()
    Window.focus("request-title")
  }

  // A stray tap beside the form mustn't throw her figures away, as it would with a plain Dialog.
  <dialog.AlertDialog role="dialog" aria-labelledby="job-title" on.close={on.close()}>
    <form class="job" on.submit={open()}>
      <h2 id="job-title">"Your own job"</h2>
      <p class="muted">
        "Give the figures of a real dilution, to check your plan for it or to get one."
      </p>
      <div class="pair">
        <StrengthField
          field={:stock_strength}
          label="Stock’s strength"
          typed={edit @typed.stock_strength}
          faults={@faults}
        />
        <VolumeField
          field={:stock_volume}
          label="Stock’s volume"
          text={edit @typed.stock_volume}
          faults={@faults}
        />
      </div>
      <div class="pair">
        <VolumeField
          field={:pipette_min}
          label="Pipette’s minimum"
          text={edit @typed.pipette_min}
          faults={@faults}
        />
        <VolumeField
          field={:capacity}
          label="Tubes’ capacity"
          text={edit @typed.capacity}
          faults={@faults}
        />
      </div>
      <h3>"Targets " <small class="muted">"One to three, in any order"</small></h3>
      for i, _ in @typed.targets key i {
        <div class="pair">
          <VolumeField
            field={:amount(i)}
            label="Amount {i + 1}"
            text={edit @typed.targets[i].amount}
            faults={@faults}
          />
          <StrengthField
            field={:strength(i)}
            label="Strength {i + 1}"
            typed={edit @typed.targets[i].strength}
            faults={@faults}
          />
        </div>
      }
      if @refusal is some(why) and explanation(why) is some(text) {
        <p id="job-refusal" class="alert warning" role="alert" tabindex="-1">
          <Prose text={text}/>
        </p>
      }
      <footer>
        <button type="button" on.click={on.close()}>"Cancel"</button>
        <button class="primary">"Open the job"</button>
      </footer>
    </form>
  </dialog.AlertDialog>
}

fn explanation(refusal: Refusal) -> Text? {
  match refusal {
    :bad_figures => none
    :too_little_stock(needed) =>
      "The vial holds less dye than the targets do. They need at least {volume(needed)} of stock."
    :no_plan_found => "No plan was found. The page only tries simple steps in up to {max_tubes} tubes, so there may "
      + "still be one. You might try a smaller pipette minimum, larger tubes, more stock, smaller "
      + "amounts, or strengths that are rounder or closer to the stock’s."
  }
}

fn id_of(field: Field) -> HtmlName {
  match field {
    :stock_strength => "job-stock-strength"
    :stock_volume => "job-stock-volume"
    :pipette_min => "job-pipette-min"
    :capacity => "job-capacity"
    :amount(i) => "job-amount-{i}"
    :strength(i) => "job-strength-{i}"
  }
}

view VolumeField(field: Field, label: Str, edit text: Text, faults: [Fault]) {
  <NumberField field={field} label={label} text={edit @text} faults={faults}>
    <span>"µL"</span>
  </NumberField>
}

view StrengthField(field: Field, label: Str, edit typed: TypedStrength, faults: [Fault]) {
  <NumberField field={field} label={label} text={edit @typed.number} faults={faults}>
    <select aria-label="{label}, unit" value={edit @typed.unit}>
      for unit in Unit.all { <option value={unit.name}>{unit.label}</option> }
    </select>
  </NumberField>
}

// The children give the unit.
view NumberField(field: Field, label: Str, edit text: Text, faults: [Fault], children: view()) {
  live id = id_of(field)
  live fault = faults.first_where(it => it.field == field)

  <div class="figure">
    <label for={@id}>{label}</label>
    <div class="input">
      <input
        id={@id}
        inputmode="decimal"
        autocomplete="off"
        aria-invalid={@fault is not none}
        aria-describedby="{@id}-typo"
        value={edit @text}
      />
      children()
    </div>
    if @fault is some(found) {
      <p class="typo" id="{@id}-typo"><Prose text={found.reason}/></p>
    }
  </div>
}
