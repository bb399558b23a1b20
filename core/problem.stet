// Why a call was refused.
import ./ids { CellId, CornerId }

pub type Problem = out_of_range | no_such_cell(CellId) | no_such_corner(CornerId) | too_large

pub Problem is Shown {
  fn text(self) -> Text {
    match self {
      :out_of_range => "that place is outside the grid's range of about two billion cells each way"
      :no_such_cell(id) => "{id} isn't a cell of a grid with this seed and patch radius"
      :no_such_corner(id) => "{id} isn't a corner of a grid with this seed and patch radius"
      :too_large => "that area is too large for max_cells"
    }
  }
}
