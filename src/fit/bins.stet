// Stands a few samples in for many, so that a scan of a logger's readings takes no longer than one
// of a notebook's.
import ../well_function/grid { axis_end }
import ./samples { Sample }
import ./type_curve { Place }

pub type Most = Int where it >= 1

// The means of the samples in bins of distance and lag, which are about as small as `most` allows.
// Empty bins cost nothing, so a well with a few readings isn't lost beside one with many.
pub fn condense(all: [Sample], most: Most) -> List<Sample> {
  spots = spots_of(all)

  // The width across wells is chosen first, and by itself. Steady drawdown only differs from well
  // to well, so even wells that are close together have to be kept apart.
  var across = narrowest, along = narrowest
  while gather(spots, across, F64.infinity(), most.isqrt()) is none { across *= widening }
  loop {
    if gather(spots, across, along, most) is some(bins) { return bins.map((_, bin) => bin.mean()) }
    along *= widening
  }
}

const narrowest = 1e-9
const widening = 1.5

// A sample's position on the two axes that are cut into bins. It's the same in any units.
data Spot { sample: Sample, across: F64, along: F64 }

fn spots_of(all: [Sample]) -> List<Spot> {
  nearest = all.map(sample => sample.place.ln_r).min() else 0.0
  behind = samples.behind_the_lead(all)
  List.filled_by(all.size, at => {
    Spot {
      sample: all[at],
      across: stretched(all[at].place.ln_r - nearest),
      along: stretched(behind[at]),
    }
  })
}

// Where u or r/B is near 512, W falls by a factor of e in 1/512 of its logarithm. Such a curve only
// reaches the samples in the lead, so bins have to be that much narrower there, or they'd hide it.
fn stretched(offset: F64) -> F64 { offset + (1.0 + axis_end * offset).ln() }

// Sums over a bin's readings.
data Bin { count: F64 = 0.0, ln_r: F64 = 0.0, ln_t: F64 = 0.0, drawdown: F64 = 0.0 }

fn Bin.add(edit self, sample: Sample) {
  count = sample.weight * sample.weight
  @count += count
  @ln_r += count * sample.place.ln_r
  @ln_t += count * sample.place.ln_t
  @drawdown += count * sample.drawdown
}

fn Bin.mean(self) -> Sample {
  place = Place { ln_r: @ln_r / @count, ln_t: @ln_t / @count }
  Sample { place, drawdown: @drawdown / @count, weight: @count.sqrt() }
}

// Returns none if there would be too many bins.
fn gather(spots: [Spot], across: F64, along: F64, most: Int) -> Map<(Int, Int), Bin>? {
  var bins = Map<(Int, Int), Bin>()
  for spot in spots {
    key = (index(spot.across, across), index(spot.along, along))
    bins.get_or_insert(key, Bin {}).add(spot.sample)
    if bins.size > most { return none }
  }

  bins
}

fn index(offset: F64, width: F64) -> Int {
  (offset / width).round().to_int() else panic("a double's logarithm is below 1,000")
}
