// Fedorov exchange. A design is a list of different candidates, and always starts with candidate 0.
import parallel
import random
import ./candidates { Candidates }
import ./information { Information }
import ./scores
import ./span { Span }

// A swap has to raise the determinant by this factor. Less could be rounding, or a tie.
const least_gain = 1.00001

pub data Search { size: Size, starts: Size, seed: Int } where size >= 1, starts >= 1

type Design { members: List<Size>, information: Information }

// Exchange only finds a design that no single swap improves, so this tries several random starts,
// on all cores, and keeps the best. The answer doesn't depend on the number of cores.
//
// `basis` lists candidates that separate all the columns between them. The result is none if every
// start was too close to singular for floats.
pub fn best_design(candidates: Candidates, basis: [Size], search: Search) -> List<Size>? {
  require candidates.width <= search.size <= candidates.count

  results = parallel.filled_by(search.starts, index => {
    var rng = random.stream(search.seed, index)
    members = random_start(candidates, basis, search.size, edit rng)
    design = improve(candidates, evaluate(candidates, members) else return none)
    (design.information.log_determinant, design.members)
  })

  (_, members) = try results.filter_map(found => found).max_by(found => found.0)
  members.sorted()
}

// As many starts as take about a second, though a large study still gets a few.
pub fn default_starts(candidates: Candidates, size: Size) -> Size {
  // A start makes up to about one swap for each variant.
  multiplications = F64(candidates.count) * F64(candidates.width) * F64(size) * F64(size)
  (1e11 / multiplications).to_int_clamped(4, 500)
}

fn evaluate(candidates: Candidates, take members: List<Size>) -> Design? {
  rows = members.map(candidate => candidates.row(candidate))
  Design { members, information: try Information.of(rows, List.filled(rows.size, 1.0)) }
}

// Picks a random design that separates all the columns.
fn random_start(
  candidates: Candidates,
  basis: [Size],
  size: Size,
  edit rng: random.Rng,
) -> List<Size> {
  var span = Span.new(candidates.width), members: List<Size> = [0]
  _ = span.add(candidates.row(0))

  // Random draws can miss an effect that few candidates have, and then the basis supplies it.
  draws = List<Size>.filled_by(4 * size, _ => rng.below(candidates.count))
  for candidate in draws + basis {
    if span.is_full() { break }
    if span.add(candidates.row(candidate)) { members.push(candidate) }
  }

  while members.size < size { members.push_unique(rng.below(candidates.count)) }
  members
}

// Makes the best swap until none helps.
fn improve(candidates: Candidates, take design: Design) -> Design {
  while scores.best_swap(candidates, design.members, design.information, F32(least_gain))
      is some(swap) {
    var members = copy design.members
    members[swap.slot] = swap.candidate

    // The score is only an F32. Confirming each gain in F64 means that the loop can't cycle.
    next = evaluate(candidates, members) else break
    if next.information.log_determinant <= design.information.log_determinant { break }
    design = next
  }

  design
}
