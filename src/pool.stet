// The variants that a design may be chosen from, at one bit for each combination of options.
import ./effects { Effect, row }
import ./span { Span }
import ./study { Pick, Study, Variant }

// A variant's rank is its position among those in the pool.
pub type Pool {
  pub readonly count: Size,
  pub readonly excluded: List<List<Pick>>,  // The combinations that none of its variants has.
  words: List<u64>,  // It ends with a spare word, so that 64 bits can be read from any variant on.
  first_ranks: List<u32>,  // For each word, how many variants come before it.
}

// Holds every variant that the study allows.
pub fn Pool.of(study: Study) -> Pool {
  combinations = study.combination_count()
  var words = List.filled(combinations / 64 + 2, u64.max_value())
  clear_run(edit words, combinations, 64 * (combinations / 64 + 2))
  for picks in study.forbidden { clear_matches(edit words, study, picks) }
  ranked(words, study.forbidden)
}

pub fn Pool.without(self, study: Study, picks: [Pick]) -> Pool {
  var words = copy @words, excluded = copy @excluded
  clear_matches(edit words, study, picks)
  excluded.push(copy picks)
  ranked(words, excluded)
}

fn ranked(take words: List<u64>, take excluded: List<List<Pick>>) -> Pool {
  var first_ranks = List.filled(words.size, u32(0)), count: Size = 0
  for at, word in words {
    first_ranks[at] = u32(count)
    count += word.count_ones()
  }

  Pool { count, excluded, words, first_ranks }
}

fn clear_matches(edit words: [u64], study: Study, picks: [Pick]) {
  sorted = picks.sorted_by(pick => pick.choice)
  clear_matches_in(edit words, study, sorted, 0, study.combination_count())
}

// The variants from `start` up to `end` agree in every choice after the last pick's.
fn clear_matches_in(edit words: [u64], study: Study, picks: [Pick], start: Size, end: Size) {
  pick = picks.last() else return clear_run(edit words, start, end)
  choice = study.choices[pick.choice]
  place = Int(choice.place)
  var at = start + pick.option * place
  while at < end {
    clear_matches_in(edit words, study, picks[..picks.size - 1], at, at + place)
    at += place * choice.options.size
  }
}

fn clear_run(edit words: [u64], start: Size, end: Size) {
  var at = start
  while at < end {
    size = min(end - at, 64 - at % 64)
    words[at / 64] &= ~(low_bits(size) <<% (at % 64))
    at += size
  }
}

fn low_bits(count: Size) -> u64 {
  if count >= 64 { u64.max_value() } else { (u64(1) << count) - 1 }
}

pub fn Pool.has(self, variant: Variant) -> Bool { (@bits_from(u32(variant)) & 1) == 1 }

pub fn Pool.rank_of(self, variant: Variant) -> Size { @count_before(u32(variant)) }

pub fn Pool.variant_at(self, rank: Size) -> Variant {
  require rank < @count

  at = @first_ranks.partition_point(first => first <= rank) - 1
  var word = @words[at]
  for _ in Int(@first_ranks[at])..rank { word &= word - 1 }
  Variant(u32(64 * at + word.trailing_zeros()))
}

fn Pool.count_before(self, number: Size) -> Size {
  Int(@first_ranks[number / 64]) + (@words[number / 64] & low_bits(number % 64)).count_ones()
}

fn Pool.bits_from(self, number: Size) -> u64 {
  (at, shift) = (number / 64, number % 64)
  (@words[at] >> shift) | ((@words[at + 1] <<% 1) <<% (63 - shift))
}

// What some variants can separate, and the ranks of a few that can do all of that.
pub data Survey { span: Span, basis: List<Size> = [] }

// The result is that of adding every variant's row to a span, in order.
pub fn Pool.survey(self, study: Study, effects: [Effect]) -> Survey {
  var partners = List.filled_by(study.choices.size, choice => choice)
  for effect in effects {
    if effect.picks is [first, second] {
      partners[second.choice] = min(partners[second.choice], first.choice)
    }
  }

  var survey = Survey { span: Span.new(effects.size) }
  surveyor = Surveyor { pool: self, study, effects, partners }
  surveyor.visit(edit survey, study.choices.size, 0, study.combination_count())
  survey
}

// `partners` has the earliest choice that each choice shares an effect with, which may be itself.
type Surveyor { pool: read Pool, study: read Study, effects: [Effect], partners: [Int] }

// Surveys a block: the `size` variants from `start` on, which differ in the first `level` choices.
fn Surveyor.visit(self, edit survey: Survey, level: Size, start: Size, size: Size) {
  if survey.span.is_full() { return }

  rank = @pool.count_before(start)
  count = @pool.count_before(start + size) - rank
  if count == 0 { return }

  if count == 1 or @repeats_earlier_block(level, start, size) {
    if survey.span.add(row(@study, @effects, @pool.variant_at(rank))) { survey.basis.push(rank) }
    return
  }

  place = Int(@study.choices[level - 1].place)
  for option in 0..size / place {
    @visit(edit survey, level - 1, start + option * place, place)
  }
}

// Whether a block's rows are those of an earlier block plus one fixed row, so that only its first
// can add anything. That's so if setting one choice back to today's option keeps all its variants
// in the pool, and that choice interacts with none that the block varies.
fn Surveyor.repeats_earlier_block(self, level: Size, start: Size, size: Size) -> Bool {
  for at in level..@study.choices.size {
    if @partners[at] < level { continue }

    choice = @study.choices[at]
    distance = choice.option_in(Variant(u32(start))) * Int(choice.place)
    if distance > 0 and @pool.covers(start - distance, start, size) { return true }
  }

  false
}

// Whether the run of bits from `wider` has a 1 wherever the run from `start` does.
fn Pool.covers(self, wider: Size, start: Size, size: Size) -> Bool {
  for offset in 0..size by 64 {
    missing = @bits_from(start + offset) & ~@bits_from(wider + offset)
    if (missing & low_bits(size - offset)) != 0 { return false }
  }

  true
}
