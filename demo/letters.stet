// Prints a stereogram made of letters, and then the shape that can be read back from it.
import stereogram { Grid, Viewing, grow, letters, shuffled_strip }

const heart = """
  ........................................................................
  ........................................................................
  ........................1111111..........1111111........................
  .....................1111111111111....1111111111111.....................
  ...................1111122222221111111111222222211111...................
  ..................111122222222222211112222222222221111..................
  ..................111122222222222222222222222222221111..................
  ...................1111222222222222222222222222221111...................
  .....................111122222222222222222222221111.....................
  ........................111122222222222222221111........................
  ...........................111122222222221111...........................
  ..............................111122221111..............................
  .................................111111.................................
  ...................................11...................................
  ........................................................................
  ........................................................................
  """

fn main() {
  // A letter in a terminal is about 2.1 mm wide. Depths are in millimeters behind the screen.
  viewing = Viewing(cell_width: 2.1)
  depths = letters(heart).map(mark => match mark {
    '2' => 330.0
    '1' => 380.0
    else => 440.0
  })

  strip = shuffled_strip("abcdefghijklmnopqrstuvwxyz".char_list(), depths.height(), seed: 1)
  made = grow(depths, viewing, strip)

  Console.print("Look through the screen until these two marks become three.\n")
  Console.print(made.guide('O', ' ').to_text())
  Console.print(made.picture.to_text())
  if made.compression is some(report) { Console.print("\n{report}") }

  Console.print("\n{made.check()}:")
  Console.print(shaded(made.estimate_depth()).to_text())
}

fn shaded(depths: Grid<F64?>) -> Grid<Char> {
  depths.map(guess => {
    depth = guess else return ' '
    if depth < 355.0 { '#' } else if depth < 410.0 { '+' } else { '.' }
  })
}
