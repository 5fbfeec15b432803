// The model's matrix for all the variants that could be chosen, at one bit for each entry.
import ./layout { lanes }

// Each panel has a mask for each column, whose bit k belongs to the panel's kth candidate. The last
// panel is filled out with 0s.
pub type Candidates { pub readonly count: Size, pub readonly width: Size, masks: List<u16> }

pub fn Candidates.new(count: Size, width: Size, row_of: fn(Size) -> List<Bool>) -> Candidates {
  var masks = List.filled(count.ceil_div(lanes) * width, u16(0))
  for candidate in 0..count {
    start = candidate / lanes * width
    row = row_of(candidate)
    for column, edit mask in masks[start..start + width] {
      mask |= u16(Int(row[column])) << (candidate % lanes)
    }
  }

  Candidates { count, width, masks }
}

pub fn Candidates.panel_count(self) -> Size { @count.ceil_div(lanes) }

pub fn Candidates.panel(self, index: Size) -> [u16] { @masks[index * @width..(index + 1) * @width] }

pub fn Candidates.row(self, candidate: Size) -> List<Bool> {
  require candidate < @count

  @panel(candidate / lanes).map(mask => ((mask >> (candidate % lanes)) & 1) == 1)
}
