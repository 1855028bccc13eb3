import extra/data_table
import ../rules/scores { best_round, over_par, total }
import ../rules/words { against_par }
import ../session

pub view Scorecard() {
  live columns = [
    data_table.column("name", "Hole", sortable: false),
    data_table.column("par", "Par", sortable: false),
    data_table.column("strokes", "Strokes", sortable: false),
  ]
  live table = data_table.table(session.card, line => line.name, @columns)

  <div class="scorecard">
    <data_table.Table table={@table} label="Scorecard" cards={false}>
      view cell(line, field) {
        match (field, line.strokes) {
          ("name", _) => "{line.number}. {line.name}"
          ("par", _) => "{line.par}"
          (_, some(strokes)) => <b class.under={strokes < line.par} class.over={strokes > line.par}>
            "{strokes}"
          </b>
          else => "–"
        }
      }
    </data_table.Table>
    <dl>
      <div><dt>"Total"</dt><dd>"{total(session.card)}"</dd></div>
      <div><dt>"Against par"</dt><dd>{against_par(over_par(session.card))}</dd></div>
      if best_round(session.game.scores) is some(best) {
        <div><dt>"Best round"</dt><dd>"{best}"</dd></div>
      }
    </dl>
  </div>
}
