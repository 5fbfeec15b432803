// The sheet: a plan as CSV, which is filled in with the experiment's results.
import csv
import ./plan { Plan }
import ./report { percentage }
import ./study { Study }

// The choices' columns follow these.
const first_headings: List<Text> = ["variant", "share", "visitors", "orders"]

pub fn write(study: Study, plan: Plan) -> Text {
  var text = ""
  for cells in blank_rows(study, plan) { csv.add_exact_row(edit text, cells, ',', :lf) }
  text
}

fn blank_rows(study: Study, plan: Plan) -> List<List<Text>> {
  heading = first_headings + study.choices.map(choice => copy choice.name)
  [heading] + List.filled_by(plan.variants.size, at => {
    cells: List<Text> = ["{at + 1}", percentage(plan.shares[at]), "", ""]
    cells + study.choices.map(choice => copy choice.options[choice.option_in(plan.variants[at])])
  })
}
