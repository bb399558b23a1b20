// Proves that a row never repeats an exit.
part of quadgrid

// Every exit but the first has just one exit that leads to it, so a row can't join itself midway.
proof fn only_the_start_comes_again(grid: Grid, exits: [Side], next: Side) {
  require grid.runs_straight(exits), exits.all_distinct(side => side)
  require every exit in exits { grid.has(exit.cell) }
  require if exits.last() is some(last) { grid.leads_to(last, next) and next != exits[0] }
  claim not exits.has(next)

  if exits.find(next) is some(at) {
    (earlier, last) = (exits[at - 1], exits[exits.size - 1])
    prove grid.leads_to(earlier, next)
    mesh.crossing_back_returns(grid.pairing(), earlier)
    mesh.crossing_back_returns(grid.pairing(), last)
    prove earlier == last
  }
}
