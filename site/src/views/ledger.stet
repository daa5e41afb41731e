// The numbers behind the charts.
import fields
import extra/data_table
import ../rules/findings { Findings }
import ../rules/sequence { feathers_in_round }
import ../rules/tilt { turn_between }

data Entry { name: Text, tilt: Int, gap: Int, miss: Int, lean: F64 }
Entry is fields.Fields

fn entries(found: Findings) -> List<Entry> {
  per_round = feathers_in_round - 1
  List.filled_by(found.answers.size, i => {
    answer = found.answers[i]
    Entry {
      name: "Round {i / per_round + 1}, feather {i % per_round + 2}",
      tilt: turn_between(0, answer.feather),
      gap: answer.gap(),
      miss: answer.miss(),
      lean: found.leans[i].round_to(1),
    }
  })
}

pub view Ledger(found: Findings) {
  live columns = [
    data_table.column("name", "Feather"),
    data_table.column("tilt", "Tilt from upright"),
    data_table.column("gap", "Gap to the one before"),
    data_table.column("miss", "Miss"),
    data_table.column("lean", "Lean without habit"),
  ]
  live table = data_table.table(entries(found), entry => entry.name, @columns, is_paged: false)

  <details class="ledger">
    <summary>"Every measured answer, in degrees clockwise"</summary>
    <data_table.Table table={@table} label="Answers" cards={false} style.max-height="26rem">
      view cell(entry, field) {
        if field == "lean" { {entry.lean.to_fixed(1)} } else { {@table.cell_text(entry, field)} }
      }
    </data_table.Table>
  </details>
}
