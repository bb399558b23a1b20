// Checks a cell's id, and makes the cell that it names.
part of quadgrid

fn Grid.recipe(self) -> Recipe { @relaxation.recipe }
fn Grid.pairing(self) -> Pairing { @recipe().pairing }

fn Grid.check_cell(self, id: CellId) fails Problem {
  if not id.is_in_range() { fail :out_of_range }
  if not mesh.is_cell(@pairing(), id) { fail :no_such_cell(id) }
}

fn Grid.make_cell(edit self, id: CellId) -> Cell {
  proved require @has(id)
  claim result.id == id and @is_true_to(result) and @is_convex_at(result.corners)
  claim @is_like(old self)

  corners = mesh.corners(@pairing(), id)
  proof cells_stay_convex(@recipe(), id, corners)
  Cell { id, corners, quad: quad.of_spots(@spots(corners)) }
}

fn Grid.spots(edit self, corners: [CornerId; 4]) -> [Spot; 4] {
  [
    @relaxation.place(corners[0]),
    @relaxation.place(corners[1]),
    @relaxation.place(corners[2]),
    @relaxation.place(corners[3]),
  ]
}
