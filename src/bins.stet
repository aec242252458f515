// Stands a few samples in for many, so that a scan of a logger's readings takes no longer than one
// of a notebook's.
import ./samples { Sample }
import ./type_curve { Place }

pub type Most = Int where it >= 1

// The means of the samples in bins of ln r and ln t, which are about as small as `most` allows.
// Empty bins cost nothing, so a well with a few readings isn't lost beside one with many.
pub fn condense(all: [Sample], most: Most) -> List<Sample> {
  // The width in ln r is chosen first, and by itself. Steady drawdown only differs from well to
  // well, so even wells that are close together have to be kept apart.
  var across = narrowest, along = narrowest
  while gather(all, across, F64.infinity(), most.isqrt()) is none { across *= widening }
  loop {
    if gather(all, across, along, most) is some(bins) { return bins.map((_, bin) => bin.mean()) }
    along *= widening
  }
}

const narrowest = 1e-9
const widening = 1.5

// Sums over a bin's readings.
data Bin { count: F64 = 0.0, ln_r: F64 = 0.0, ln_t: F64 = 0.0, drawdown: F64 = 0.0 }

fn Bin.add(edit self, sample: Sample) {
  count = sample.weight * sample.weight
  @count += count
  @ln_r += count * sample.place.ln_r
  @ln_t += count * sample.place.ln_t
  @drawdown += count * sample.drawdown
}

fn Bin.mean(self) -> Sample {
  place = Place { ln_r: @ln_r / @count, ln_t: @ln_t / @count }
  Sample { place, drawdown: @drawdown / @count, weight: @count.sqrt() }
}

// Returns none if there would be too many bins.
fn gather(all: [Sample], across: F64, along: F64, most: Int) -> Map<(Int, Int), Bin>? {
  var bins = Map<(Int, Int), Bin>()
  for sample in all {
    // The bins are centered on the first sample, so that they're the same in any units.
    (place, first) = (sample.place, all[0].place)
    key = (index(place.ln_r - first.ln_r, across), index(place.ln_t - first.ln_t, along))
    bins.get_or_insert(key, Bin {}).add(sample)
    if bins.size > most { return none }
  }

  bins
}

fn index(offset: F64, width: F64) -> Int {
  (offset / width).round().to_int() else panic("a double's logarithm is below 1,000")
}
