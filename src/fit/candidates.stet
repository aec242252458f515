// The shapes that the search has in hand for each kind of curve.
import ./samples { Trial }

pub data Candidates { steady: Ranked, theis: Ranked, leaky: Ranked }

// The least sum comes first.
pub type Ranked = List<Trial> where it.size > 0

pub fn best_first(trials: [Trial]) -> List<Trial> { trials.sorted_by(trial => trial.sum) }

pub fn Candidates.merged(self, others: Candidates) -> Candidates {
  Candidates {
    steady: best_first(@steady + others.steady),
    theis: best_first(@theis + others.theis),
    leaky: best_first(@leaky + others.leaky),
  }
}
