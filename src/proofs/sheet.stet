// Why a printed sheet's cells read back as the planned variants.
part of sheet

spec fn is_printed_heading(study: Study, cells: [Text]) -> Bool {
  cells.size == 4 + study.choices.size
    and cells[2] == "visitors"
    and cells[3] == "orders"
    and every at, choice in study.choices { cells[4 + at] == choice.name }
}

// The first four cells may have been filled in with anything.
spec fn is_printed_line(study: Study, cells: [Text], variant: Variant) -> Bool {
  cells.size == 4 + study.choices.size and every at, choice in study.choices {
    cells[4 + at] == choice.options[choice.option_in(variant)]
  }
}

// In each choice's column is the option that the variant has for it.
spec fn spells(study: Study, columns: [Size], cells: [Text], variant: Variant) -> Bool {
  columns.size == study.choices.size and every at, choice in study.choices {
    cells.get(columns[at]) == choice.options[choice.option_in(variant)]
  }
}

// Prints a plan's cells, fills in one variant's counts, and reads it back.
pub fn reads_back(study: Study, plan: Plan, at: Size, visitors: Str, orders: Str) -> Bool {
  require at < plan.variants.size
  proved require study.offers(u32(plan.variants[at]))
  claim succeeds and result

  var rows = blank_rows(study, plan)
  rows[1 + at][2] = visitors
  rows[1 + at][3] = orders
  read_variant(study, read_heading(study, rows[0]), rows[1 + at]) == plan.variants[at]
}
