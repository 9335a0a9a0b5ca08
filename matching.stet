// Finds the separations in a picture, by comparing its cells and nothing else.
//
// Cells often match by chance, so a point's neighbors get a say. This is semi-global matching: it
// reaches each point from the left, from the right and from above, and keeps for each separation
// the cost of the cheapest path that arrives with it.

import ./grid { Grid }
import ./links { link_at }
import ./viewing { Separation, Viewing }

// What a path pays for a pair of cells that differ, for moving to the next separation, and for
// jumping to any other. So slopes are cheap, and a cliff needs a few cells of evidence.
const mismatch_cost = 4
const slope_cost = 3
const cliff_cost = 10

// Costs are kept relative to the cheapest path at the point before, so they stay small.
type Cost = u8 where it <= mismatch_cost + cliff_cost

// What a point's two cells say about a separation. If one is outside the picture, they say nothing.
type Evidence = same | different | outside

// Whether a separation is comfortable, and gives the point in column x two equal cells.
pub spec fn supports<T: Equal>(row: [T], viewing: Viewing, x: Int, separation: Int) -> Bool {
  left = x - separation / 2
  right = left + separation
  viewing.narrowest <= separation <= viewing.widest
    and 0 <= left
    and right < row.size
    and row[left] == row[right]
}

// Whether a separation is the only one that a point's cells support.
pub spec fn only_supports<T: Equal>(row: [T], viewing: Viewing, x: Int, separation: Int) -> Bool {
  supports(row, viewing, x, separation) and every other: Separation {
    if supports(row, viewing, x, other) { other == separation }
  }
}

// Returns each point's separation. It's none if nothing matches, or if the best matches are tied.
pub fn find_separations<T: Owned + Equal>(picture: Grid<T>, viewing: Viewing) -> Grid<Separation?> {
  claim result.width == picture.width and result.rows.size == picture.rows.size
  claim every y, row in result.rows { are_supported(row, picture.rows[y], viewing) }
  claim every y, row in result.rows { misses_nothing_clear(row, picture.rows[y], viewing) }

  // Paths take memory for each column, and with no rows a picture can have any number of those.
  if picture.rows.is_empty() { return Grid.new(picture.width, []) }

  // No separation can be as wide as the picture.
  count = max(0, min(viewing.widest + 1, picture.width) - viewing.narrowest)
  var from_above = List.filled(picture.width, List.filled(count, Cost(0)))
  var rows = List<List<Separation?>>()
  for row in picture.rows { rows.push(match_row(row, viewing, count, edit from_above)) }
  Grid.new(picture.width, rows)
}

// Tries `count` separations, from the narrowest. from_above has the paths that come down each
// column.
fn match_row<T: Equal>(
  row: [T],
  viewing: Viewing,
  count: Size,
  edit from_above: [List<Cost>],
) -> List<Separation?> {
  require viewing.narrowest + count <= viewing.widest + 1
  proved require viewing.narrowest + count >= min(viewing.widest + 1, row.size)

  claim are_supported(result, row, viewing)
  claim misses_nothing_clear(result, row, viewing)

  evidence = List.filled_by(row.size, x => {
    List.filled_by(count, i => compare(row, x, viewing.narrowest + i))
  })

  var from_left = List<List<Cost>>(), path = List.filled(count, Cost(0))
  for x in 0..row.size {
    advance(edit from_above[x], evidence[x])
    advance(edit path, evidence[x])
    from_left.push(path)
  }

  var found = List<Separation?>.filled(row.size, none), from_right = List.filled(count, Cost(0))
  for x in reverse 0..row.size {
    invariant every done in x..row.size {
      every separation: Separation {
        if only_supports(row, viewing, done, separation) { found[done] == separation }
      }
    }

    advance(edit from_right, evidence[x])
    best = cheapest_match(evidence[x], i => from_left[x][i] + from_right[i] + from_above[x][i])
    prove every separation: Separation {
      if only_supports(row, viewing, x, separation) { best == separation - viewing.narrowest }
    } by {
      prove every i in 0..count {
        (evidence[x][i] is :same) == supports(row, viewing, x, viewing.narrowest + i)
      }

      prove is_only_match(evidence[x], separation - viewing.narrowest)
    }

    if best is some(i) { found[x] = Separation(viewing.narrowest + i) }
  }

  found
}

fn compare<T: Equal>(row: [T], x: Size, separation: Separation) -> Evidence {
  link = link_at(x, separation)
  if link.left < 0 or link.right >= row.size { return :outside }
  if row[link.left] == row[link.right] { :same } else { :different }
}

// Extends the cheapest path for each separation by one point.
fn advance(edit costs: [Cost], evidence: [Evidence]) {
  require costs.size == evidence.size

  least = costs.min() else return
  var narrower = costs[0]
  for i in 0..costs.size {
    here = costs[i]
    wider = if i + 1 < costs.size { costs[i + 1] } else { here }
    arrival = min(min(here, min(narrower, wider) + slope_cost) - least, cliff_cost)
    costs[i] = arrival + if evidence[i] is :different { mismatch_cost } else { 0 }
    narrower = here
  }
}

// Of the separations whose cells match, returns the position of the one that costs the least.
fn cheapest_match(evidence: [Evidence], cost_of: fn(Int) -> u8) -> Int? {
  claim if result is some(i) { 0 <= i < evidence.size and evidence[i] is :same }
  claim every i in 0..evidence.size {
    if is_only_match(evidence, i) { result == i }
  }

  var best: Int? = none, least = Int.max_value()
  for i, cells in evidence {
    if cells is not :same { continue }
    cost = cost_of(i)
    if cost <= least {
      best = if cost < least { i } else { none }
    }

    least = min(least, cost)
  }

  best
}

pub spec fn are_supported<T: Equal>(found: [Separation?], row: [T], viewing: Viewing) -> Bool {
  found.size == row.size and every x, guess in found {
    if guess is some(separation) { supports(row, viewing, x, separation) }
  }
}

// Whether each point whose cells match at just one separation was given that one.
pub spec fn misses_nothing_clear<T: Equal>(
  found: [Separation?],
  row: [T],
  viewing: Viewing,
) -> Bool {
  every x, guess in found {
    every separation: Separation {
      if only_supports(row, viewing, x, separation) { guess == separation }
    }
  }
}

spec fn is_only_match(evidence: [Evidence], at: Int) -> Bool {
  every i, cells in evidence { (cells is :same) == (i == at) }
}
