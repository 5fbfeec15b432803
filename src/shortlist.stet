// Narrows all the swaps down to those that could be the best. The sweep scores them all roughly,
// and those near the top are scored again from their F32 terms.
import masks
import ./grid { Grid }
import ./layout { Lanes, lanes }
import ./pool { Pool }
import ./scores { Swap }
import ./study { Variant }
import ./sweep { Sweep }
import ./terms { Terms }
import ./tracker { Tracker }

pub type Verdict =
  | no_gain
  | clear(Swap)
  // Rounding could decide among the candidates with these ranks, or whether any of them gains.
  | close(List<Size>)

// It offers no swap that would drop the design's first variant, or repeat one.
pub spec fn Verdict.is_open(self, design: [Size]) -> Bool {
  match self {
    :no_gain => true
    :clear(swap) => swap.is_open(design)
    :close(ranks) => every rank in ranks { not design.has(rank) }
  }
}

pub type Judge { terms: Terms, sweep: Sweep, leaders: Leaders = Leaders {} }

type Leaders {
  tolerance: F32 = 0.0,
  floor: F32 = 0.0,  // A swap that scores less is out of the running.
  deficit: Int = 0,  // So is one whose total in the sweep is more than this.
  best: Swap? = none,
  runner_up: F32 = 0.0,
  close: List<(u32, F32)> = [],  // The rank and score of each candidate that was in the running.
}

spec fn Leaders.are_open(self, design: [Size]) -> Bool {
  (if @best is some(swap) { swap.is_open(design) })
    and every entry in @close { not design.has(entry.0) }
}

pub fn Judge.new(grid: Grid, tracker: Tracker) -> Judge {
  terms = Terms.new(grid, tracker.leverages.size)
  Judge { sweep: Sweep.new(grid, terms), terms }
}

// How far apart two scores have to be for scores.stet to put them in the same order. Rounding grows
// with the number of terms in a score and with their sizes. The tests check that the two
// differ by under a quarter of this.
fn tolerance(tracker: Tracker, ceiling: F32) -> F32 {
  F32.epsilon() * F32(tracker.width + tracker.size) * (F32(tracker.trace()) + ceiling)
}

// The design's first variant always stays, and a candidate that's in it can't come in again.
pub simd fn Judge.verdict(
  edit self,
  grid: Grid,
  pool: Pool,
  tracker: Tracker,
  design: [Size],
  to_beat: F32,
) -> Verdict {
  claim result.is_open(design)

  @terms.update(grid, tracker)
  @sweep.run(grid, @terms)
  @leaders.reset(to_beat, tolerance(tracker, @sweep.ceiling()))
  @leaders.deficit = @sweep.deficit_for(@leaders.floor)

  // The lowest total is usually the best swap's. Trying it first rules out nearly all the others.
  top = @sweep.lowest.find_min_by(total => total) else panic("a grid has a strip")
  lowest = Int(@sweep.lowest[top])
  @rescore(grid, pool, design, top, 0, lowest)
  for strip in 0..@sweep.lowest.size {
    invariant @leaders.are_open(design)

    @rescore(grid, pool, design, strip, if strip == top { lowest + 1 } else { 0 }, 255)
  }

  @leaders.verdict(to_beat)
}

// Scores again each line of a strip whose lowest total is in this range, if it's in the running.
inline fn Judge.rescore(
  edit self,
  grid: Grid,
  pool: Pool,
  design: [Size],
  strip: Size,
  from: Int,
  to: Int,
) {
  claim if (old @leaders).are_open(design) { @leaders.are_open(design) }

  var limit = min(to, @leaders.deficit)
  if limit < max(from, @sweep.lowest[strip]) { return }

  quads = grid.sides[0].quad_count()
  (chunk, quad) = (strip / quads, strip % quads)
  seconds = grid.sides[1].members.size
  for b, totals in @sweep.totals.chunk(strip, grid.sides[1].padded_count())[..seconds] {
    most = u8(limit)
    low = masks.bitmask_x64(k => totals[k] <= most)
    if low == 0 { continue }

    done = masks.bitmask_x64(k => totals[k] < u8(from))
    for member in 0..min(4, grid.sides[0].members.size - 4 * quad) {
      line = u64(0xffff) << (lanes * member)  // These bits are for the member's bytes.
      if (low & line) == 0 or (done & line) != 0 { continue }

      a = 4 * quad + member
      @terms.score_line(grid, chunk, a, b, (c, scores) => {
        floor = @leaders.floor
        if masks.bitmask_x16(k => scores[k] >= floor) != 0 {
          @leaders.consider(pool, design, grid.variant(a, b, c), chunk, scores)
        }
      })
    }

    @leaders.deficit = @sweep.deficit_for(@leaders.floor)
    limit = min(to, @leaders.deficit)
    if limit < from { return }
  }
}

fn Leaders.reset(edit self, to_beat: F32, tolerance: F32) {
  (@tolerance, @floor, @best) = (tolerance, to_beat - tolerance, none)
  @runner_up = F32.min_value()
  @close.clear()
}

// `scores` are the variant's for one chunk of slots.
inline fn Leaders.consider(
  edit self,
  pool: Pool,
  design: [Size],
  variant: Variant,
  chunk: Size,
  scores: Lanes,
) {
  claim if (old self).are_open(design) { @are_open(design) }

  if not pool.has(variant) { return }

  candidate = pool.rank_of(variant)
  if design.has(candidate) { return }

  floor = @floor
  var running = u64(masks.bitmask_x16(k => scores[k] >= floor)), highest = floor
  while running != 0 {
    lane = masks.first_set_bit(running)
    running = masks.clear_first_set_bit(running)
    slot = 1 + chunk * lanes + lane
    if slot >= design.size { break }

    highest = max(highest, scores[lane])
    @add(Swap { slot, candidate, score: scores[lane] })
  }

  @close.push((u32(candidate), highest))
}

fn Leaders.add(edit self, swap: Swap) {
  if @best is some(best) and swap.score <= best.score {
    @runner_up = max(@runner_up, swap.score)
    return
  }

  @runner_up = @best?.score else @runner_up
  @best = swap
  @floor = max(@floor, swap.score - @tolerance)
}

fn Leaders.verdict(self, to_beat: F32) -> Verdict {
  claim if result is :clear(swap) {
    @best is some(best) and best.slot == swap.slot and best.candidate == swap.candidate
  }

  claim if result is :close(ranks) {
    every rank in ranks {
      any entry in @close { entry.0 == rank }
    }
  }

  best = @best else return :no_gain
  if best.score > max(to_beat, @runner_up) + @tolerance { return :clear(best) }

  var ranks = List<Size>()
  for (rank, score) in @close {
    if score >= @floor { ranks.push(rank) }
  }

  ranks.sort()
  ranks.dedup()
  :close(ranks)
}
