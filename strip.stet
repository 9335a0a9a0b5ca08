// Spreads a row of the strip along a row's links.

import ./links { Link, are_in_order }

// Fills a row from the left. A cell at the right end of a link copies the other end, and any other
// cell takes a fresh value from the strip.
pub fn spread<T: Owned + Copy>(links: [Link], width: Size, strip: [T]) -> List<T> {
  proved require are_in_order(links, width) and strip.size > 0

  claim result.size == width
  claim every link in links { identical(result[link.left], result[link.right]) }
  claim every cell in result {
    any value in strip { identical(cell, value) }
  }

  claim if repeats_nothing(strip) { is_fresh_elsewhere(result, links, strip.size) }

  strip_columns(links, width, strip.size).map(column => strip[column])
}

// Returns the column of the strip that each cell shows.
//
// A fresh cell takes the column that has gone unused the longest. The usual choice, x modulo the
// strip's width, often repeats a value that's still nearby, and the eyes take that for a surface.
fn strip_columns(links: [Link], width: Size, strip_width: Size) -> List<Size> {
  proved require are_in_order(links, width) and strip_width > 0

  claim result.size == width
  claim every link in links { result[link.left] == result[link.right] }
  claim every column in result { column < strip_width }
  claim is_fresh_elsewhere(result, links, strip_width)

  var columns = List<Size>(), next_link = 0
  var last_use = List<Size>()  // For each column that's been used, the last cell that shows it.
  var oldest = 0               // No cell before this one is a column's last use.
  for x in 0..width {
    invariant columns.size == x and last_use.size <= strip_width and 0 <= next_link <= links.size
    invariant every link in links[next_link..] { link.right >= x }
    invariant every link in links[..next_link] {
      link.right < x and columns[link.left] == columns[link.right]
    }

    invariant 0 <= oldest <= x
    invariant every used, cell in last_use { oldest <= cell < x and columns[cell] == used }
    invariant every cell, used in columns { used < last_use.size and cell <= last_use[used] }

    var column: Size = last_use.size
    if links.get(next_link) is some(link) and link.right == x {
      column = columns[link.left]
      next_link += 1
    } else if last_use.size == strip_width {
      while last_use[columns[oldest]] != oldest { oldest += 1 }

      // Every column has been shown since this one was, each by a different cell.
      proof pigeonhole_in_range(last_use, cell => cell, oldest, x)
      column = columns[oldest]
    }

    columns.push(column)
    if column == last_use.size { last_use.push(x) } else { last_use[column] = x }
  }

  columns
}

pub spec fn repeats_nothing<T: Owned>(strip: [T]) -> Bool {
  every j in 0..strip.size {
    every i in 0..j { not identical(strip[i], strip[j]) }
  }
}

// Whether only the right end of a link repeats a value that's fewer than `gap` cells before it.
pub spec fn is_fresh_elsewhere<T: Owned>(cells: [T], links: [Link], gap: Int) -> Bool {
  every j in 0..cells.size {
    every i in 0..j {
      if j - i < gap and identical(cells[i], cells[j]) {
        any link in links { link.right == j }
      }
    }
  }
}
