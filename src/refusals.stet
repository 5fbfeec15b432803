// Why a study, a plan or results may be refused, with exit code 1. Reading, planning and fitting
// each fail with one type, whose `describe` gives the whole message.
import ./limits { max_variants, max_visitors, max_whole_variants }

// Something that's wrong in the study or the sheet.
pub data Mistake { place: Place, message: Text }

pub type Place = whole_study | study_line(Int) | sheet_line(Int)

pub fn Mistake.describe(self) -> Text {
  match @place {
    :whole_study => @message
    :study_line(line) => "line {line}: {@message}"
    :sheet_line(line) => "sheet line {line}: {@message}"
  }
}

// A mistake, as found by code that doesn't know which line it's reading. Its caller adds the place.
pub data Problem { message: Text }

pub fn Problem.at(self, place: Place) -> Mistake { Mistake { place, message: @message } }

// The study is valid, but the plan that was asked for can't be made.
pub type Unplannable = too_few_visitors(needed: Int) | too_many_variants(tested: Int) | unstable

pub fn Unplannable.describe(self) -> Text {
  match self {
    :too_few_visitors(needed) =>
      "there are too few visitors: it takes at least {needed}, which is two for each variant"
    :too_many_variants(tested) => "the plan would test {tested} variants, and with whole percents the limit is {max_whole_variants}"
    :unstable => unstable_message
  }
}

// The sheet's lines are valid, but its results can't be fitted.
pub type Unusable =
  | no_current
  | too_few_variants
  | too_many_variants
  | too_many_visitors
  | no_orders
  | only_orders
  | unstable

pub fn Unusable.describe(self) -> Text {
  match self {
    :no_current => "the results have no visitors for the current checkout"
    :too_few_variants => "the results need visitors for at least two variants"
    :too_many_variants => "the results have over {max_variants.with_commas()} tested variants"
    :too_many_visitors => "the results have over {max_visitors.with_commas()} visitors"
    :no_orders => "the results have no orders"
    :only_orders => "the results have an order from every visitor"
    :unstable => unstable_message
  }
}

const unstable_message =
  "the effects are too nearly inseparable for their precision to be worked out"
