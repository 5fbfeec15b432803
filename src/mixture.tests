import /test/plain

type Width = Int where 1 <= it <= 6
type Spare = Int where 0 <= it <= 2

test "floats find a mixture just when plain elimination does" (
  seed: Int,
  width: Width,
  spare: Spare,
  left_out: u8,
) {
  whole = plain.random_rows(seed, width + spare, width + 1, 0.5)
  (rows, marks) = (whole.map(row => copy row[..width]), whole.map(row => row[width]))
  weights = List.filled_by(rows.size, at => F64(1 + at))
  in_floats = MixtureCheck.new(rows, weights, Information.of(rows, weights) else return)

  columns = List<Size>.filled_by(width, at => at).filter(at => ((left_out >> at) & 1) == 0)
  rank = plain.rank(whole.map(row => columns.map(at => row[at]) + [row[width]]))
  expect in_floats.is_mixture(marks, columns) == (rank == columns.size)
}
