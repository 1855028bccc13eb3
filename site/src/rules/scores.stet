// Adding up the scores, which run on in one list through all the rounds.
import fields
import ./hole { holes_per_round, layout_of }

pub data Line { number: Int, name: Text, par: Int, strokes: Int? }
pub Line is fields.Fields

// Rounds are counted from 1.
pub fn scorecard(scores: [Int], round: Int) -> List<Line> {
  List.filled_by(holes_per_round, i => Line {
    number: i + 1,
    name: layout_of(i).name,
    par: layout_of(i).par,
    strokes: scores.get((round - 1) * holes_per_round + i),
  })
}

// These count only the holes that have been finished.
pub fn total(card: [Line]) -> Int { card.sum(line => line.strokes else 0) }
pub fn over_par(card: [Line]) -> Int { card.sum(line => (line.strokes else line.par) - line.par) }

pub fn best_round(scores: [Int]) -> Int? {
  List.filled_by(scores.size / holes_per_round, i => total(scorecard(scores, i + 1))).min()
}
