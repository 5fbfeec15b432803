// The variants that a design may be chosen from, at one bit for each combination of options.
part proofs/pool

import masks
import ./effects { Effect, row }
import ./span { Span }
import ./study {
  Choice, Pick, Study, Variant, is_combination, max_combinations, places_divide, ways_to_set,
}

// A variant's rank is its position among those in the pool.
pub type Pool {
  pub readonly count: Size,
  pub readonly excluded: List<List<Pick>>,  // The combinations that none of its variants has.
  words: List<u64>,  // It ends with a spare word, so that 64 bits can be read from any variant on.
  first_ranks: List<u32>,  // For each word, how many variants come before it.
}
  claim @first_ranks.size == @words.size and 1 <= @words.size <= max_combinations / 64 + 2
  claim every at, first in @first_ranks { first == ones_before(@words, 64 * at) }
  claim @count == ones_before(@words, 64 * @words.size)

// Whether the pool has the variant with this number.
pub spec fn Pool.holds(self, number: Int) -> Bool { is_set(@words, number) }

spec fn is_set(words: [u64], number: Int) -> Bool {
  0 <= number < 64 * words.size and has_bit(words[number / 64], number % 64)
}

spec fn ones_before(words: [u64], end: Int) -> Int {
  claim 0 <= result <= max(end, 0)

  if end <= 0 { 0 } else { ones_before(words, end - 1) + Int(is_set(words, end - 1)) }
}

// Holds every variant that the study allows.
pub fn Pool.of(study: Study) -> Pool {
  claim every number: Int { result.holds(number) == study.offers(number) }
  claim result.count == study.allowed_count()

  combinations = study.combination_count()
  var words = List.filled(combinations / 64 + 2, u64.max_value())
  clear_run(edit words, combinations, 64 * (combinations / 64 + 2))
  for at, picks in study.forbidden {
    invariant every number: Int {
      is_set(words, number)
        == (0 <= number < combinations
          and every earlier in study.forbidden[..at] { not study.matches(number, earlier) })
    }

    clear_matches(edit words, study, picks)
  }

  proof counts_the_allowed(study, words, 64 * words.size)
  ranked(words, study.forbidden)
}

pub fn Pool.without(self, study: Study, picks: [Pick]) -> Pool {
  proved require is_combination(study.choices, picks)
  claim every number in 0..study.combination_count() {
    result.holds(number) == (@holds(number) and not study.matches(number, picks))
  }

  claim every number: Int {
    if result.holds(number) { @holds(number) }
  }

  var words = copy @words, excluded = copy @excluded
  clear_matches(edit words, study, picks)
  excluded.push(copy picks)
  ranked(words, excluded)
}

fn ranked(take words: List<u64>, take excluded: List<List<Pick>>) -> Pool {
  proved require 1 <= words.size <= max_combinations / 64 + 2
  claim result.words == old words

  var first_ranks = List.filled(words.size, u32(0)), count: Size = 0
  for at, word in words {
    invariant count == ones_before(words, 64 * at) and first_ranks.size == words.size

    proof counts_a_word(words, at, 64)
    first_ranks[at] = u32(count)
    count += word.count_ones()
  }

  Pool { count, excluded, words, first_ranks }
}

fn clear_matches(edit words: [u64], study: Study, picks: [Pick]) {
  proved require is_combination(study.choices, picks)
  claim every number: Int {
    is_set(words, number)
      == (is_set(old words, number)
        and not (number < study.combination_count() and study.matches(number, picks)))
  }

  sorted = picks.sorted_by(pick => pick.choice)
  proof if sorted.last() is some(last) {
    places_divide(study.choices, last.choice + 1, study.choices.size)
  }

  clear_matches_in(edit words, study, sorted, 0, study.combination_count())
}

// The variants from `start` up to `end` agree in every choice after the last pick's.
fn clear_matches_in(edit words: [u64], study: Study, picks: [Pick], start: Size, end: Size) {
  proved require is_combination(study.choices, picks) and is_ascending(picks)
  proved require start <= end
    and start % period(study, picks) == 0
    and end % period(study, picks) == 0
  claim every number: Int {
    is_set(words, number)
      == (is_set(old words, number)
        and not (start <= number < end and study.matches(number, picks)))
  }

  pick = picks.last() else return clear_run(edit words, start, end)
  choice = study.choices[pick.choice]
  place = Int(choice.place)
  var at = start + pick.option * place
  spec var done = start
  while at < end {
    invariant at == done + pick.option * place
      and start <= done <= end
      and done % period(study, picks) == 0
    invariant every number: Int {
      is_set(words, number)
        == (is_set(old words, number)
          and not (start <= number < done and study.matches(number, picks)))
    }

    proof run_of_last_pick(study, picks, done, end)
    clear_matches_in(edit words, study, picks[..picks.size - 1], at, at + place)
    at += place * choice.options.size
    spec done += period(study, picks)
  }
}

fn clear_run(edit words: [u64], start: Size, end: Size) {
  claim every number: Int {
    is_set(words, number) == (is_set(old words, number) and not start <= number < end)
  }

  var at = start
  while at < end {
    invariant start <= at <= max(start, end)

    size = min(end - at, 64 - at % 64)
    words[at / 64] = without_run(words[at / 64], at % 64, size)
    at += size
  }
}

inline fn without_run(word: u64, from: Size, size: Size) -> u64 {
  require from < 64, size <= 64 - from
  claim every k in 0..64 {
    has_bit(result, k) == (has_bit(word, k) and not from <= k < from + size)
  }

  word & ~(low_bits(size) <<% from)
}

fn low_bits(count: Size) -> u64 {
  if count >= 64 { u64.max_value() } else { (u64(1) << count) - 1 }
}

pub fn Pool.has(self, variant: Variant) -> Bool {
  claim result == @holds(u32(variant))

  (@bits_from(u32(variant)) & 1) == 1
}

// Counts the pool's variants that have a lower number.
pub spec fn Pool.rank(self, number: Int) -> Int { ones_before(@words, number) }

pub fn Pool.rank_of(self, variant: Variant) -> Size {
  claim result == @rank(u32(variant))

  @count_before(u32(variant))
}

pub fn Pool.variant_at(self, rank: Size) -> Variant {
  require rank < @count
  claim @holds(u32(result)) and @rank(u32(result)) == rank

  at = @first_ranks.partition_point(first => first <= rank) - 1
  var word = @words[at]
  spec var from = 0
  for passed in Int(@first_ranks[at])..rank {
    invariant 0 <= from <= 64 and ones_before(@words, 64 * at + from) == passed

    // `word` has the bits that haven't been passed yet.
    invariant every k in 0..64 { has_bit(word, k) == (k >= from and has_bit(@words[at], k)) }

    proof next_one(@words, at, from, word)
    spec from = masks.first_set_bit(word) + 1
    word = masks.clear_first_set_bit(word)
  }

  proof next_one(@words, at, from, word)
  Variant(u32(64 * at + masks.first_set_bit(word)))
}

fn Pool.count_before(self, number: Size) -> Size {
  claim result == @rank(number)

  proof if number / 64 < @words.size { counts_a_word(@words, number / 64, number % 64) }
  Int(@first_ranks[number / 64]) + (@words[number / 64] & low_bits(number % 64)).count_ones()
}

fn Pool.bits_from(self, number: Size) -> u64 {
  (at, shift) = (number / 64, number % 64)
  (@words[at] >> shift) | ((@words[at + 1] <<% 1) <<% (63 - shift))
}

// What some variants can separate, and the ranks of a few that can do all of that.
pub data Survey { span: Span, basis: List<Size> = [] }

// The result is that of adding every variant's row to a span, in order.
pub fn Pool.survey(self, study: Study, effects: [Effect]) -> Survey {
  var partners = List.filled_by(study.choices.size, choice => choice)
  for effect in effects {
    if effect.picks is [first, second] {
      partners[second.choice] = min(partners[second.choice], first.choice)
    }
  }

  var survey = Survey { span: Span.new(effects.size) }
  surveyor = Surveyor { pool: self, study, effects, partners }
  surveyor.visit(edit survey, study.choices.size, 0, study.combination_count())
  survey
}

// `partners` has the earliest choice that each choice shares an effect with, which may be itself.
type Surveyor { pool: read Pool, study: read Study, effects: [Effect], partners: [Int] }

// Surveys a block: the `size` variants from `start` on, which differ in the first `level` choices.
fn Surveyor.visit(self, edit survey: Survey, level: Size, start: Size, size: Size) {
  if survey.span.is_full() { return }

  rank = @pool.count_before(start)
  count = @pool.count_before(start + size) - rank
  if count == 0 { return }

  if count == 1 or @follows_earlier_blocks(level, start, size) {
    if survey.span.add(row(@study, @effects, @pool.variant_at(rank))) { survey.basis.push(rank) }
    return
  }

  place = Int(@study.choices[level - 1].place)
  for option in 0..size / place {
    @visit(edit survey, level - 1, start + option * place, place)
  }
}

// Whether a block's rows are made of earlier blocks' rows and one fixed row, so that only its first
// can add anything. An earlier block comes of setting choices back to today's option, and counts if
// that keeps all the variants in the pool.
fn Surveyor.follows_earlier_blocks(self, level: Size, start: Size, size: Size) -> Bool {
  var distances = List<Size>()
  for at in level..@study.choices.size {
    choice = @study.choices[at]
    distance = choice.option_in(Variant(u32(start))) * Int(choice.place)
    if distance == 0 or not @pool.covers(start - distance, start, size) { continue }

    // One choice will do, if it interacts with none that the block varies.
    if @partners[at] >= level { return true }

    // Any two will, since no effect has more than two picks. Add the rows with just one of them set
    // back, and subtract those with both.
    if distances.any(other => @pool.covers(start - distance - other, start, size)) { return true }
    distances.push(distance)
  }

  false
}

// Whether the run of bits from `wider` has a 1 wherever the run from `start` does.
fn Pool.covers(self, wider: Size, start: Size, size: Size) -> Bool {
  for offset in 0..size by 64 {
    missing = @bits_from(start + offset) & ~@bits_from(wider + offset)
    if (missing & low_bits(size - offset)) != 0 { return false }
  }

  true
}
