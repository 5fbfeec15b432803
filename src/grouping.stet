// Divides the choices into three groups, so that every variant is one member of each group put
// together, and its row is the sum of theirs. Choices that share an effect stay in one group.
import random
import ./effects { Effect }
import ./layout { chunk_count, lanes }
import ./study { Pick, Study, Variant }

// A set of choices, with a bit for each. A study has at most 22.
pub type Choices = u32

pub type Grouping = [Choices; 3]

// Each core keeps tables of a few numbers for each member and each effect or chosen variant. With
// more entries than this, scoring the variants as one list takes far less memory.
const most_entries = 2.5e5

// The search for a good grouping is greedy, so it's repeated.
const attempts = 12

pub fn choices_of(picks: [Pick]) -> Choices {
  var choices: Choices = 0
  for pick in picks { choices |= u32(1) << pick.choice }
  choices
}

// Some choices that have to stay together, and how many ways they can be set.
type Cluster { choices: Choices, combinations: F64 }

// Excluded combinations may overlap, so the fractions that they leave can't be multiplied. They're
// tried on some random variants instead, with a bit for each of those probes.
const probe_words = 16
const probe_count = 64 * probe_words

// The probes that are ruled out by the excluded combinations of just these choices.
type Rule { choices: Choices, hits: [u64; probe_words] }

fn rules_of(study: Study, excluded: [List<Pick>]) -> List<Rule> {
  var rng = random.new(1), rules = Map<Choices, Rule>()
  probes = List.filled_by(probe_count, _ => Variant(u32(rng.below(study.combination_count()))))
  for picks in excluded {
    choices = choices_of(picks)
    edit rule = rules.get_or_insert(choices, Rule { choices, hits: [0; probe_words] })
    for at, probe in probes {
      rule.hits[at / 64] |= u64(Int(study.has_all(probe, picks))) << (at % 64)
    }
  }

  rules.values()
}

pub type Grouper { clusters: List<Cluster>, rules: List<Rule>, width: F64, size: Size }

// `size` is how many variants are to be chosen.
pub fn Grouper.new(study: Study, effects: [Effect], excluded: [List<Pick>], size: Size) -> Grouper {
  var sets = List.filled_by(study.choices.size, choice => u32(1) << choice)
  for effect in effects {
    if effect.picks.size < 2 { continue }

    var joined = choices_of(effect.picks)
    for set in sets {
      if (set & joined) != 0 { joined |= set }
    }

    sets.retain(set => (set & joined) == 0)
    sets.push(joined)
  }

  Grouper {
    clusters: sets.map(choices => Cluster { choices, combinations: combinations(study, choices) }),
    rules: rules_of(study, excluded),
    width: F64(effects.size),
    size,
  }
}

fn combinations(study: Study, choices: Choices) -> F64 {
  var count = 1.0
  for at, choice in study.choices {
    if ((choices >> at) & 1) == 1 { count *= F64(choice.options.size) }
  }

  count
}

// Returns the quickest grouping that it finds, or none if it's quicker to score the `count`
// variants as one list. This only decides the speed, and never which variants are chosen.
pub fn Grouper.best(self, count: Size) -> Grouping? {
  var best: Grouping? = none, lowest = F64(count) * @width * F64(@size) / F64(lanes)
  var rng = random.new(1)
  for _ in 0..attempts {
    (grouping, cost) = @descend(@random_grouping(edit rng))
    if cost < lowest { (best, lowest) = (grouping, cost) }
  }

  best
}

pub fn Grouper.random_grouping(self, edit rng: random.Rng) -> Grouping {
  var grouping: Grouping = [0; 3]
  for cluster in @clusters { grouping[rng.below(3)] |= cluster.choices }
  grouping
}

// Moves a cluster to another group, or trades two, for as long as that lowers the cost.
fn Grouper.descend(self, start: Grouping) -> (Grouping, F64) {
  var grouping = start, lowest = @cost(start)
  loop {
    before = lowest
    for at, first in @clusters {
      for second in @clusters[at..] {
        for (a, b) in [(0, 1), (0, 2), (1, 2)] {
          moved = first.choices | second.choices
          if (moved & (grouping[a] | grouping[b])) != moved { continue }

          var next = grouping
          next[a] ^= moved
          next[b] ^= moved
          cost = @cost(next)
          if cost < lowest { (grouping, lowest) = (next, cost) }
        }
      }
    }

    if lowest == before { return (grouping, lowest) }
  }
}

// Estimates the vector instructions that it takes to score every swap once.
fn Grouper.cost(self, grouping: Grouping) -> F64 {
  (a, b, c) = (@members(grouping[0]), @members(grouping[1]), @members(grouping[2]))
  if (a + b + c) * (@width + F64(@size)) > most_entries { return F64.max_value() }

  (quads_a, quads_b) = ((a / 4.0).ceil(), (b / 4.0).ceil())
  chunks = F64(chunk_count(@size))
  tiles = quads_a * quads_b * (8.0 * c + 24.0)
  table_entries = (quads_a + quads_b) * c + quads_a * b
  members = (a + b + c) * (@width / 3.0 + 16.0)
  per_chunk = tiles + 14.0 * table_entries + members
  once = table_entries * (@width / 12.0 + 2.0) + members + 80.0 * c + 2000.0

  // The sweep can't see a rule that spans all three groups, so it has more false alarms.
  spanning = @rules.count(rule => grouping.all(group => (group & rule.choices) != 0))
  (chunks * per_chunk + once) * (1.0 + 0.25 * F64(min(spanning, 4)))
}

// Estimates how many ways to set the group aren't excluded. It errs high if few probes are left.
fn Grouper.members(self, group: Choices) -> F64 {
  var count = 1.0
  for cluster in @clusters {
    if (cluster.choices & group) != 0 { count *= cluster.combinations }
  }

  var hits = [u64(0); probe_words]
  for rule in @rules {
    if (rule.choices & ~group) != 0 { continue }

    for at in 0..probe_words { hits[at] |= rule.hits[at] }
  }

  kept = 1.0 - F64(hits.sum(word => Int(word.count_ones()))) / F64(probe_count + 1)
  max((count * kept).round(), 1.0)
}
