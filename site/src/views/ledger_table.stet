import extra/data_table
import ../ledger
import ../problem { Problem }
import ../review { Review }
import ./prose { Prose }

// The rows are in the order of the transfers, so none of the columns sorts.
pub view LedgerTable(problem: Problem, review: Review) {
  live columns = [
    data_table.column("vessel", "Vessel", sortable: false),
    data_table.column("mixed", "Made", sortable: false, numeric: true),
    data_table.column("dilution", "Dilution", sortable: false, numeric: true),
    data_table.column("passed_on", "Passed on", sortable: false, numeric: true),
    data_table.column("left", "Left", sortable: false, numeric: true),
    data_table.column("dye", "Dye left", sortable: false, numeric: true),
  ]
  live table = data_table.table(ledger.entries(problem, review), entry => entry.vessel, @columns)

  <section class="panel ledger" aria-labelledby="ledger-title">
    <h2 id="ledger-title">"Following the volumes"</h2>
    <data_table.Table table={@table} label="Each vessel after the run">
      view cell(entry, field) {
        if field == "vessel" {
          <b class.faulty={entry.is_faulty}>{entry.vessel}</b>
        } else {
          <span class="figure">{@table.cell_text(entry, field)}</span>
        }
        if field == "dilution" and entry.expected is some(expected) {
          <span class="expected">", not {expected}"</span>
        }
      }
    </data_table.Table>
    <p class="balance"><Prose text={ledger.balance(problem, review)}/></p>
  </section>
}
