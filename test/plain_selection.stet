// Chooses variants in the slow and obvious way, for tests to compare the tuned search with. It
// lists every allowed variant, scores one swap at a time, and inverts the matrix after each swap.
// The program has to choose the very same variants, so the order of the F32 sums here matters.
import random
import /src/effects { Effect }
import /src/information { Information }
import /src/span { Span }
import /src/study { Study, Variant }

pub fn allowed_variants(study: Study) -> List<Variant> {
  all = List.filled_by(study.combination_count(), number => Variant(u32(number)))
  all.filter(variant => study.allows(variant))
}

pub fn rows_of(study: Study, effects: [Effect], variants: [Variant]) -> List<List<Bool>> {
  variants.map(variant => effects.map(effect => study.has_all(variant, effect.picks)))
}

// Returns the rows' span, and the positions of the rows that added to it.
pub fn survey(rows: [List<Bool>]) -> (Span, List<Size>) {
  var span = Span.new(rows[0].size), basis = List<Size>()
  for at, row in rows {
    if span.add(row) { basis.push(at) }
  }

  (span, basis)
}

pub fn select(
  study: Study,
  effects: [Effect],
  wanted: Size,
  starts: Size,
  seed: Int,
) -> List<Variant> {
  var pool = allowed_variants(study)
  var (span, basis) = survey(rows_of(study, effects, pool))
  size = min(wanted, pool.size)
  in_reach = span.pivots().map(column => effects[column])
  targets = in_reach.first_items(size)
  for surplus in reverse span.free.map(column => effects[column]) + in_reach[targets.size..] {
    fewer = pool.filter(variant => not study.has_all(variant, surplus.picks))
    (narrower, its_basis) = survey(rows_of(study, targets, fewer))
    if narrower.is_full() { (pool, basis) = (fewer, its_basis) }
  }

  rows = rows_of(study, targets, pool)
  designs = List.filled_by(starts, start => {
    var rng = random.stream(seed, start)
    improve(rows, random_start(rows, basis, size, edit rng))
  })

  best = designs.max_by(design => evaluate(rows, design).log_determinant) else panic("no starts")
  best.sorted().map(at => pool[at])
}

fn random_start(rows: [List<Bool>], basis: [Size], size: Size, edit rng: random.Rng) -> List<Size> {
  var span = Span.new(rows[0].size), design = List<Size>()
  draws = List<Size>.filled_by(4 * size, _ => rng.below(rows.size))
  for candidate in [0] + draws + basis {
    if span.add(rows[candidate]) { design.push(candidate) }
  }

  while design.size < size { design.push_unique(rng.below(rows.size)) }
  design
}

fn evaluate(rows: [List<Bool>], design: [Size]) -> Information {
  Information.of(design.map(at => rows[at]), List.filled(design.size, 1.0)) else panic("singular")
}

fn improve(rows: [List<Bool>], take design: List<Size>) -> List<Size> {
  loop {
    information = evaluate(rows, design)
    scores = all_scores(rows, design, information)
    var next = copy design, best = F32(1.00001)
    for candidate in 0..rows.size {
      if design.has(candidate) { continue }

      // Of equal scores, the first candidate's wins, and then the last slot's.
      to_beat = best
      for slot, score in scores[candidate] {
        if slot > 0 and score > to_beat and score >= best {
          next = copy design
          next[slot] = candidate
          best = score
        }
      }
    }

    if evaluate(rows, next).log_determinant <= information.log_determinant { return design }
    design = next
  }
}

// Scores each candidate for each slot.
pub fn all_scores(rows: [List<Bool>], design: [Size], information: Information) -> List<List<F32>> {
  solved = design.map(at => information.solve(rows[at]))
  slacks = List.filled_by(design.size, slot => slack(solved[slot], rows[design[slot]]))
  rows.map(row => swap_scores(solved, slacks, row))
}

fn slack(solved: [F64], row: [Bool]) -> F32 {
  var leverage = 0.0
  for column, is_one in row {
    if is_one { leverage += solved[column] }
  }

  F32(1.0 - leverage)
}

fn swap_scores(solved: [List<F64>], slacks: [F32], row: [Bool]) -> List<F32> {
  var squares = List<F32>(), leverage = F32(1)
  for values in solved {
    var product = F32(0)
    for column, is_one in row {
      if is_one { product += F32(values[column]) }
    }

    squares.push(product * product)
    leverage += product * product
  }

  List.filled_by(squares.size, slot => slacks[slot].mul_add(leverage, squares[slot]))
}
