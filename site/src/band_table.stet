// A chart's figures, as a table.
import fields
import extra/data_table
import ../../share/bands { Band }
import ../../share/currency { Currency }
import ./job_round { JobRound }
import ./wording

data Line { band: Band }

Line is fields.Fields

pub view BandTable(round: JobRound, name: Str, currency: Currency) {
  live columns = [
    data_table.column("experience", "Experience", width: 160, has_data: false),
    data_table.column("band.people", "People", sortable: false, width: 80),
    data_table.column("band.median", "Median pay", sortable: false, width: 110),
    data_table.column(
      "range",
      "Usual range",
      hidden: not round.has_ranges(),
      numeric: true,
      has_data: false,
    ),
  ]
  live table = data_table.table(
    round.bands.map(band => Line { band }),
    line => "{line.band.from}",
    @columns,
    is_paged: false,
  )

  <div class="stack band-table" class.ranged={round.has_ranges()}>
    <h2>"The bands in {name}"</h2>
    <data_table.Table table={@table} label="The bands in {name}" cards={false}>
      view cell(line, field) {
        match field {
          "experience" => {
            "{wording.experience(line.band)} "
            if round.own_band() == line.band { <span class="badge primary">"You"</span> }
          }
          "band.people" => "{line.band.people}"
          "band.median" => "{wording.money(line.band.median, currency)}"
          else => if line.band.range is some(range) { "{wording.usual_range(range, currency)}" }
        }
      }
    </data_table.Table>
  </div>
}
