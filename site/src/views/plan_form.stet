// Where the learner writes her plan, a row for each tube.
import icons { Icon }
import ../draft { Row }
import ../notation
import ../plan { max_tubes }
import ../state
import ../typed_number { Typo }

// Two clicks that are this far apart are never a double click.
const double_click_ms = 1000.0

data Removal { tube: Size, time_stamp: F64 }

// A key has no click count. A double tap or a slow hand may be counted as two single clicks, so a
// click on the same button is taken for a double one too.
fn Removal.is_repeated_by(self, tube: Size, click: PointerEvent) -> Bool {
  is_same_spot = click.click_count > 1 or (click.click_count == 1 and tube == @tube)
  is_same_spot and click.time_stamp - @time_stamp < double_click_ms
}

pub view PlanForm() {
  // Typos are pointed out once she has tried to run the plan, and not while she's first typing it.
  var checked_rows = 0
  var last_removal: Removal? = none

  fn run() {
    rows = state.draft.rows[..state.draft.rows_in_use()]
    if rows.find_where(row => row.step() is none) is some(i) {
      @checked_rows = rows.size
      field = if rows[i].transfer_typo() is none { "water" } else { "transfer" }
      return Window.focus("{field}-{i + 1}")
    }

    @checked_rows = 0
    state.run_plan()
    Window.scroll_into_view("rack")
  }

  fn add_tube() {
    state.add_tube()
    Window.focus("transfer-{state.draft.rows.size}")
  }

  // The next tube moves up under the pointer, so the rest of a double click would take it too.
  fn remove_tube(tube: Size, click: PointerEvent) {
    if @last_removal?.is_repeated_by(tube, click) != true {
      state.remove_tube(tube)
      @checked_rows = 0
      @last_removal = Removal { tube, time_stamp: click.time_stamp }
    }

    Window.focus("transfer-{min(tube, state.draft.rows.size)}")
  }

  <form class="panel plan" aria-labelledby="plan-title" on.submit={run()}>
    <h2 id="plan-title">"Your plan"</h2>
    <div class="step headings" aria-hidden="true">
      <span>"Tube"</span><span>"Take"<Unit/></span><span>"From"</span><span>"Water"<Unit/></span>
    </div>
    for i, row in state.draft.rows key i {
      <StepRow
        tube={i + 1}
        row={row}
        shows_typos={i < @checked_rows}
        is_faulty={state.current_review?.faulty_tubes().has(i + 1) == true}
        on.remove={remove_tube(i + 1, value)}
      />
    }
    <div class="row">
      <button type="button" disabled={state.draft.rows.size == max_tubes} on.click={add_tube()}>
        <Icon name={icons.plus}/>"Add a tube"
      </button>
      <button class="end" class.primary={state.stage == :open}>
        <Icon name={icons.pipette}/>"Run the plan"
      </button>
    </div>
  </form>
}

// A phone has no room for the unit in each field, so there it goes in the heading.
view Unit() { <span class="heading-unit">", µL"</span> }

view StepRow(tube: Size, row: Row, shows_typos: Bool, is_faulty: Bool, on.remove: PointerEvent) {
  live name = notation.vessel(tube)
  live transfer_typo = if shows_typos { row.transfer_typo() } else { none }
  live water_typo = if shows_typos { row.water_typo() } else { none }

  <div class="step" class.faulty={is_faulty} role="group" aria-label={notation.title(tube)}>
    <span class="letter">{notation.letter(tube)}</span>
    <StepVolumeField
      id="transfer-{tube}"
      label="Transfer into {@name}"
      text={row.transfer}
      typo={@transfer_typo}
      on.type={state.set_row(tube, Row { ..row, transfer: value })}
    />
    <select
      aria-label="Source of {@name}"
      value={row.source}
      on.change={state.set_row(tube, Row { ..row, source: value })}
    >
      for source in 0..tube { <option value={source}>{notation.title(source)}</option> }
    </select>
    <StepVolumeField
      id="water-{tube}"
      label="Water in {@name}"
      text={row.water}
      typo={@water_typo}
      on.type={state.set_row(tube, Row { ..row, water: value })}
    />
    <button
      type="button"
      class="ghost icon"
      aria-label="Remove {@name}"
      disabled={state.draft.rows.size == 1}
      on.click={on.remove(event)}
    >
      <Icon name={icons.x}/>
    </button>
    if @transfer_typo is some(typo) {
      <p class="typo" id="transfer-{tube}-typo">"Take: {typo.advice}"</p>
    }
    if @water_typo is some(typo) {
      <p class="typo" id="water-{tube}-typo">"Water: {typo.advice}"</p>
    }
  </div>
}

view StepVolumeField(id: HtmlName, label: Str, text: Text, typo: Typo?, on.type: Text) {
  <div class="input">
    <input
      id={id}
      inputmode="decimal"
      autocomplete="off"
      maxlength="12"
      aria-label={label}
      aria-invalid={typo is not none}
      aria-describedby="{id}-typo"
      value={text}
      on.input={on.type(value)}
    />
    <span class="unit">"µL"</span>
  </div>
}
