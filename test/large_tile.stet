// Grows a dome of 3840 by 2160 from a tile, and checks the links of every row.
import stereogram { Grid, Viewing, grow_from_tile }

fn main() {
  depths = Grid.filled_by(3840, 2160, (x, y) => {
    radius = F64(x - 1920).hypot(F64(y - 1080))
    600.0 - 0.3 * max(900.0 * 900.0 - radius * radius, 0.0).sqrt()
  })

  tile = Grid.filled_by(130, 130, (x, _) => x)
  made = grow_from_tile(depths, Viewing(cell_width: 0.265), tile)
  if made.repeat != 130 { panic("the repeat isn't the wall's separation") }
  for y, row in made.picture.rows {
    // How often the row has started again by each cell.
    var turns: List<Int> = [0]
    for x in 1..row.size {
      turns.push(turns[x - 1] + if row[x] < row[x - 1] { 1 } else { 0 })
    }

    for link in made.links(y) {
      if row[link.left] != row[link.right] { panic("a link's cells differ") }
      if turns[link.right] - turns[link.left] != 1 { panic("a link doesn't go round once") }
    }
  }
}
