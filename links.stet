// Decides which cells of a row have to match.
//
// The point in column x is the one that's seen through that cell from midway between the eyes. The
// left eye sees it half its separation to the left of x, and the right eye as far to the right.

import ./viewing { Separation }

// The two cells of a row through which the eyes see the point in column x.
pub data Link { x: Int, left: Int, right: Int }

// An odd separation puts its extra cell on the right.
pub fn link_at(x: Size, separation: Separation) -> Link {
  claim result.x == x and result.right - result.left == separation
  claim 0 <= (result.right - x) - (x - result.left) <= 1

  Link { x, left: x - separation / 2, right: x - separation / 2 + separation }
}

pub spec fn left_cell(row: [Separation], x: Int) -> Int { x - row[x] / 2 }
pub spec fn right_cell(row: [Separation], x: Int) -> Int { x + (row[x] + 1) / 2 }

// Whether the point in column `other` is nearer than the one in column x, and reaches an eye's line
// of sight to it. Surfaces are solid, so a line can't pass behind one.
pub spec fn hides(row: [Separation], other: Int, x: Int) -> Bool {
  row[other] < row[x]
    and if other < x {
      left_cell(row, other) >= left_cell(row, x)
    } else {
      right_cell(row, other) <= right_cell(row, x)
    }
}

// Whether both eyes see the point in column x, through cells that are inside the picture.
pub spec fn is_seen(row: [Separation], x: Int) -> Bool {
  0 <= left_cell(row, x)
    and right_cell(row, x) < row.size
    and every other in 0..row.size { not hides(row, other, x) }
}

// Whether links are inside a row, run from left to right, and never cross or share an end.
pub spec fn are_in_order(links: [Link], width: Int) -> Bool {
  (every link in links { 0 <= link.left < link.right < width }) and every j in 0..links.size {
    every i in 0..j {
      links[i].left < links[j].left and links[i].right < links[j].right
    }
  }
}

// Returns the links of the points that both eyes see, given each point's separation.
pub fn find_links(row: [Separation]) -> List<Link> {
  claim every link in result {
    0 <= link.x < row.size and is_seen(row, link.x) and link == link_at(link.x, row[link.x])
  }

  claim every x in 0..row.size {
    if is_seen(row, x) { result.has(link_at(x, row[x])) }
  }

  claim are_in_order(result, row.size)

  is_visible = visible_points(row)
  var links = List<Link>()
  for x, separation in row {
    invariant every link in links {
      0 <= link.x < x and is_visible[link.x] and link == link_at(link.x, row[link.x])
    }

    if is_visible[x] { links.push(link_at(x, separation)) }
  }

  links
}

// Returns whether each point has a link.
//
// Each eye sees an open surface in order. So a point is hidden exactly when another has overtaken
// it, and one pass for each eye finds them all.
pub fn visible_points(row: [Separation]) -> List<Bool> {
  claim result.size == row.size
  claim every x in 0..row.size { result[x] == is_seen(row, x) }

  var is_visible = List<Bool>(), last_left = -1
  for x, separation in row {
    invariant is_visible.size == x and last_left >= -1
    invariant every i in 0..x { left_cell(row, i) <= last_left }
    invariant last_left == -1 or any i in 0..x { left_cell(row, i) == last_left }

    // This pass only tries the left eye.
    invariant every i in 0..x { is_visible[i] == left_eye_sees(row, i) }

    left = link_at(x, separation).left
    is_visible.push(left > last_left)
    last_left = max(last_left, left)
  }

  var first_right: Int = row.size
  for x in reverse 0..row.size {
    invariant is_visible.size == row.size and first_right <= row.size
    invariant every i in x..row.size { right_cell(row, i) >= first_right }
    invariant first_right == row.size or any i in x..row.size { right_cell(row, i) == first_right }

    // The points that this pass hasn't reached have only been tried for the left eye.
    invariant every i in 0..x { is_visible[i] == left_eye_sees(row, i) }

    // The rest have been tried for both.
    invariant every i in x..row.size {
      is_visible[i] == (left_eye_sees(row, i) and right_eye_sees(row, i))
    }

    right = link_at(x, row[x]).right
    if right >= first_right { is_visible[x] = false }
    first_right = min(first_right, right)
  }

  is_visible
}

spec fn left_eye_sees(row: [Separation], x: Int) -> Bool {
  left_cell(row, x) >= 0 and every i in 0..x { left_cell(row, i) < left_cell(row, x) }
}

spec fn right_eye_sees(row: [Separation], x: Int) -> Bool {
  right_cell(row, x) < row.size
    and every i in x + 1..row.size { right_cell(row, i) > right_cell(row, x) }
}
