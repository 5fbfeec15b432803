// How large a plan or its results may be. study.stet has the limit on combinations.

// Up to this many variants, each one's least share is at least 0.05%.
pub const max_variants = 1000

// With whole percents, each variant takes at least 1%.
pub const max_whole_variants = 100

// Each effect takes a variant to measure, and so does the baseline.
pub const max_effects = max_variants - 1

pub const max_visitors = 1 << 56  // This is the largest Size.
