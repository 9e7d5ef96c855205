// Every beat on which the second pattern could come in, to help find where two interlock best.
import fields
import extra/data_table
import ../../share/counting { Count }
import ../../share/cycle { Beats, Half }
import ../../share/overlay { Spot }

data Start { beat: Int, shared_accents: Int, unfilled_beats: Int, unfilled_ands: Int }

Start is fields.Fields

fn starts(first: Beats, second: Beats, entrances: Count, half: Half) -> List<Start> {
  List.filled_by(second.size, delay => {
    laid = overlay.lay(first, second, Spot { position: delay, half })
    Start {
      beat: entrances.number_at(delay),
      shared_accents: laid.shared_accents().size,
      unfilled_beats: laid.unfilled(:on_beat).size,
      unfilled_ands: laid.unfilled(:on_and).size,
    }
  })
}

// `entrances` numbers the beats on which the second can come in.
pub view StartsTable(
  first: Beats,
  second: Beats,
  entrances: Count,
  entrance: Spot,
  with_ands: Bool,
  on.delay: Int,
) {
  var query = data_table.Query { page_size: 50 }  // One page holds every start.
  live rows = starts(first, second, entrances, entrance.half)
  live columns = [
    data_table.column("beat", "Comes in on"),
    data_table.column("shared_accents", "Shared accents", numeric: true),
    data_table.column("unfilled_beats", "Unfilled beats", numeric: true),
    data_table.column("unfilled_ands", "Unfilled ands", numeric: true),
  ].first_items(if with_ands { 4 } else { 3 })
  live table = data_table.table(
    @rows,
    start => "{start.beat}",
    @columns,
    @query,
    default_sort: "beat",
    on.query: @query = value,
  )

  <section class="starts">
    <hgroup>
      <h2>"Try another start"</h2>
      <p>
        "Sort by a column to find where the two lock together, or where they fill each other's silences."
      </p>
    </hgroup>
    <data_table.Table table={@table} label="Every start" cards={false} style.max-width="34rem">
      view cell(start, field) {
        if field == "beat" {
          <button
            class="small"
            aria-pressed={start.beat == entrances.number_at(entrance.position)}
            on.click={on.delay(entrances.position_of(start.beat))}
          >
            "Beat {start.beat}{entrance.half.suffix}"
          </button>
        } else {
          "{@table.cell_text(start, field)}"
        }
      }
    </data_table.Table>
  </section>
}
