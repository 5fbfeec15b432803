// Fedorov exchange. A design is a list of different candidates, and always starts with candidate 0.
import parallel
import random
import ./candidates { Candidates }
import ./search_space { SearchSpace, GridSpace }
import ./information { Information }
import ./scores { Swap }
import ./shortlist { Judge }
import ./span { Span }
import ./tracker { Tracker }

// A swap has to raise the determinant by this factor. Less could be rounding, or a tie.
const least_gain: F32 = 1.00001

// The starts are shared among the cores in batches, each of which keeps only its best design.
const most_batches = 256

pub data Search { size: Size, starts: Size, seed: Int } where size >= 1, starts >= 1

pub spec fn is_design(members: [Size]) -> Bool {
  members.size >= 1 and members[0] == 0 and members.all_distinct(member => member)
}

type Design { members: List<Size>, rows: List<List<Bool>> }
  claim is_design(@members)

type Finish { log_determinant: F64, members: List<Size> }
  claim @members.is_empty() or is_design(@members)

// Exchange only finds a design that no single swap improves, so this tries several random starts,
// on all cores, and keeps the best. The answer doesn't depend on the number of cores, or on the
// search space's form.
//
// `basis` lists candidates that separate all the columns between them. The result is none if every
// start was too close to singular for floats.
pub fn best_design(space: SearchSpace, basis: [Size], search: Search) -> List<Size>? {
  require space.width() <= search.size <= space.count()
  claim if result is some(design) { is_design(design) and design.size == search.size }

  batches = min(search.starts, most_batches)
  winners = parallel.filled_by(batches, batch => {
    (first, end) = (batch * search.starts / batches, (batch + 1) * search.starts / batches)
    best_of(space, basis, search, first, end)
  })

  var best = Finish.none_yet()
  for winner in take winners { best.keep_better(winner) }
  if best.members.is_empty() { none } else { best.members.sorted() }
}

// Tries the starts from `first` up to `end`.
fn best_of(space: SearchSpace, basis: [Size], search: Search, first: Size, end: Size) -> Finish {
  claim result.members.is_empty() or result.members.size == search.size

  var best = Finish.none_yet()
  for start in first..end {
    if finish(space, basis, search, start) is some(found) { best.keep_better(found) }
  }

  best
}

fn Finish.none_yet() -> Finish { Finish { log_determinant: -F64.infinity(), members: [] } }

// Of equally good designs, the one from the earlier start stays.
fn Finish.keep_better(edit self, take later: Finish) {
  if later.log_determinant > @log_determinant { self = later }
}

fn finish(space: SearchSpace, basis: [Size], search: Search, start: Size) -> Finish? {
  claim if result is some(found) { found.members.size == search.size }

  var rng = random.stream(search.seed, start)
  var design = random_start(space, basis, search.size, edit rng)
  first = try design.information()
  last = match space {
    :listed(candidates) => design.improve(candidates, first)
    :on_grid(on_grid) => try design.improve_on_grid(on_grid, first)
  }

  Finish { log_determinant: last.log_determinant, members: design.members }
}

// The more work it is to score every swap, the fewer starts, though a large study still gets a few.
// A change here would change the report of anyone who doesn't ask for a number.
pub fn default_starts(count: Size, width: Size, size: Size) -> Size {
  // A start makes up to about one swap for each variant.
  multiplications = F64(count) * F64(width) * F64(size) * F64(size)
  (1e11 / multiplications).to_int_clamped(4, 500)
}

// Picks a random design that separates all the columns.
fn random_start(space: SearchSpace, basis: [Size], size: Size, edit rng: random.Rng) -> Design {
  proved require size >= 1
  claim result.members.size == size

  var span = Span.new(space.width()), members: List<Size> = [0]
  var rows: List<List<Bool>> = [space.row(0)]
  _ = span.add(rows[0])

  // Random draws can miss an effect that few candidates have, and then the basis supplies it.
  draws = List<Size>.filled_by(4 * size, _ => rng.below(space.count()))
  for candidate in draws + basis {
    if span.is_full() or members.size == size { break }
    if members.has(candidate) { continue }

    row = space.row(candidate)
    if span.add(row) {
      members.push(candidate)
      rows.push(row)
    }
  }

  while members.size < size { members.push_unique(rng.below(space.count())) }
  for candidate in members[rows.size..] { rows.push(space.row(candidate)) }
  Design { members, rows }
}

fn Design.information(self) -> Information? { Information.of(@rows, List.filled(@rows.size, 1.0)) }

// The score is only an F32. Confirming each gain in F64 means that a search can't cycle. Returns
// none, and changes nothing, if there's no gain.
fn Design.try_swap(
  edit self,
  swap: Swap,
  take row: List<Bool>,
  before: Information,
) -> Information? {
  proved require swap.is_open(@members)
  claim @members.size == old @members.size

  left = replace(edit @rows[swap.slot], row)
  if @information() is some(after) and after.log_determinant > before.log_determinant {
    @members[swap.slot] = swap.candidate
    return after
  }

  @rows[swap.slot] = left
  none
}

// Makes the best swap until none helps, and returns the information that the design ends with.
fn Design.improve(edit self, candidates: Candidates, take information: Information) -> Information {
  claim @members.size == old @members.size

  while scores.best_swap(candidates, @members, @rows, information, least_gain) is some(swap) {
    information = @try_swap(swap, candidates.row(swap.candidate), information) else break
  }

  information
}

// Makes the same swaps as `improve`. One that's clearly the best needs no new inverse, and a close
// call is settled by `improve`'s own steps, on just the candidates that are in the running.
fn Design.improve_on_grid(edit self, space: GridSpace, first: Information) -> Information? {
  claim @members.size == old @members.size

  if @members.size < 2 { return first }

  var tracker = Tracker.new(space.grid, @rows, first), judge = Judge.new(space.grid, tracker)
  loop {
    ranks: List<Size> = match judge.verdict(space.grid, space.pool, tracker, @members, least_gain) {
      :no_gain => return @information()
      :clear(swap) if tracker.can_update() => {
        @members[swap.slot] = swap.candidate
        @rows[swap.slot] = space.row(swap.candidate)
        _ = tracker.swap(space.grid, swap.slot, @rows[swap.slot])
        continue
      }
      :clear(swap) => [swap.candidate]
      :close(ranks) => ranks
    }

    before = try @information()
    finalists = Candidates.new(ranks.size, space.effects.size, at => space.row(ranks[at]))
    best = scores.best_swap(finalists, [], @rows, before, least_gain) else return before
    swap = Swap { ..best, candidate: ranks[best.candidate] }
    after = @try_swap(swap, finalists.row(best.candidate), before) else return before
    tracker = Tracker.new(space.grid, @rows, after)
  }
}
