// Why the pool's bits and ranks are those of the allowed variants.
part of pool

spec fn is_ascending(picks: [Pick]) -> Bool {
  every later in 0..picks.size {
    every earlier in 0..later { picks[earlier].choice < picks[later].choice }
  }
}

// The numbers that match some ascending picks come round again after this many.
spec fn period(study: Study, picks: [Pick]) -> Int {
  claim result >= 1

  last = picks.last() else return 1
  ways_to_set(study.choices, last.choice + 1)
}

// In one period, the last pick's option is a single run, which is whole periods of the other picks.
proof fn run_of_last_pick(study: Study, picks: [Pick], done: Int, end: Int) {
  require picks.size > 0, is_combination(study.choices, picks), is_ascending(picks)
  require 0 <= done < end, done % period(study, picks) == 0, end % period(study, picks) == 0

  spec pick = picks[picks.size - 1]
  spec others = picks[..picks.size - 1]
  spec place = ways_to_set(study.choices, pick.choice)
  spec at = done + pick.option * place
  claim done <= at and at + place <= done + period(study, picks) <= end
  claim (done + period(study, picks)) % period(study, picks) == 0
  claim at % period(study, others) == 0 and (at + place) % period(study, others) == 0
  claim every number in done..done + period(study, picks) {
    study.matches(number, picks) == (at <= number < at + place and study.matches(number, others))
  }

  base = study.choices[pick.choice].options.size
  if others.last() is some(before) { places_divide(study.choices, before.choice + 1, pick.choice) }
  prove every number in done..done + place * base {
    (number / place % base == pick.option) == (at <= number < at + place)
  } by {
    // Within one period, the digit has each of its values for a run of `place` numbers.
    digit_in_period(number, done, place, base, pick.option)
  }
}

proof fn digit_in_period(number: Int, done: Int, place: Int, base: Int, option: Int) {
  require 0 <= done <= number < done + place * base, place >= 1, 0 <= option < base
  require done % (place * base) == 0
  claim (number / place % base == option)
    == (done + option * place <= number < done + option * place + place)
}

proof fn counts_a_word(words: [u64], at: Int, count: Int) {
  require 0 <= at < words.size, 0 <= count <= 64
  claim ones_before(words, 64 * at + count)
    == ones_before(words, 64 * at) + (words[at] & low_bits(count)).count_ones()

  if count > 0 {
    counts_a_word(words, at, count - 1)
    one_more_bit(words[at], count - 1)
  }
}

proof fn one_more_bit(word: u64, count: Int) {
  require 0 <= count < 64
  claim (word & low_bits(count + 1)).count_ones()
    == (word & low_bits(count)).count_ones() + Int(has_bit(word, count)) by bits
}

proof fn no_ones_between(words: [u64], start: Int, end: Int) {
  require 0 <= start <= end, every number in start..end { not is_set(words, number) }
  claim ones_before(words, end) == ones_before(words, start)

  if start < end { no_ones_between(words, start, end - 1) }
}

// `rest` is a word without its bits below `from`.
proof fn next_one(words: [u64], at: Int, from: Int, rest: u64) {
  require 0 <= at < words.size, 0 <= from <= 64
  require every k in 0..64 { has_bit(rest, k) == (k >= from and has_bit(words[at], k)) }
  claim ones_before(words, 64 * at + masks.first_set_bit(rest))
    == ones_before(words, 64 * at + from)

  no_ones_between(words, 64 * at + from, 64 * at + masks.first_set_bit(rest))
}

proof fn counts_the_allowed(study: Study, words: [u64], end: Int) {
  require end >= 0, every number in 0..end { is_set(words, number) == study.offers(number) }
  claim ones_before(words, end)
    == range_list(0, min(end, ways_to_set(study.choices, study.choices.size)))
      .count(number => study.offers(number))

  if end > 0 { counts_the_allowed(study, words, end - 1) }
}

// A pool that has the current checkout gives rank 0 to no other variant.
pub proof fn Pool.first_is_lowest(self, number: Int) {
  require @holds(0), number >= 0
  claim number == 0 or @rank(number) >= 1

  if number > 1 { @first_is_lowest(number - 1) }
}
