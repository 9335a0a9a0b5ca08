// Counts how much of a picture reads back as it was drawn.

part of stereogram

// How well the depth can be read back from a picture. Each number counts points.
pub data Check {
  linked: Int,
  // Linked points that were read with exactly the separation that they were drawn with.
  recovered: Int,
  // Points with no link that were given a depth anyway, because two cells matched by chance.
  phantoms: Int,
  // Whether the depths differ, but the linked points have fewer than two different separations.
  // While one shape shows, this is false even if another is missing.
  is_lost: Bool = false,
}

Check is Shown {
  fn text(self) -> Text {
    phantoms = @phantoms.with_noun("phantom", "phantoms")
    warning = if @is_lost { "; the depths differ, but the picture shows no shape" } else { "" }
    "{@recovered} of {@linked} linked points read back, with {phantoms}{warning}"
  }
}

// Compares the estimate with what was drawn. A poor score means that the strip is too narrow, or
// that the strip or tile has too few different values. A lost shape is too shallow for a whole
// cell, or too near the side, and can have a perfect score.
pub fn Stereogram.check<T: Owned + Equal>(self) -> Check {
  spec read = find_separations(@picture, @viewing)

  claim tallies(result.tally(), @separations, read, @picture.height())
  claim result.is_lost == (@depths_differ and not shows_a_shape(@separations.rows))

  Tally { linked, recovered, phantoms } =
    tally_picture(@separations, find_separations(@picture, @viewing))
  is_lost = @depths_differ and not links_two_separations(@separations.rows)
  Check { linked, recovered, phantoms, is_lost }
}

// A check's three counts, for the points that have been looked at so far.
type Tally { linked: Int = 0, recovered: Int = 0, phantoms: Int = 0 }

fn tally_picture(drawn: Grid<Separation>, found: Grid<Separation?>) -> Tally {
  proved require drawn.rows.size == found.rows.size, drawn.width == found.width

  claim tallies(result, drawn, found, drawn.rows.size)

  var tally = Tally {}
  for y, drawn_row in drawn.rows {
    row = tally_row(drawn_row, found.rows[y])
    tally.linked += row.linked
    tally.recovered += row.recovered
    tally.phantoms += row.phantoms
  }

  tally
}

fn tally_row(drawn: [Separation], found: [Separation?]) -> Tally {
  require drawn.size == found.size

  claim result.linked == linked_in(drawn, drawn.size)
  claim result.recovered == recovered_in(drawn, found, drawn.size)
  claim result.phantoms == phantoms_in(drawn, found, drawn.size)

  var tally = Tally {}
  for x, is_linked in visible_points(drawn) {
    invariant tally.linked == linked_in(drawn, x)
    invariant tally.recovered == recovered_in(drawn, found, x)
    invariant tally.phantoms == phantoms_in(drawn, found, x)

    if is_linked {
      tally.linked += 1
      if found[x] == drawn[x] { tally.recovered += 1 }
    } else if found[x] is not none {
      tally.phantoms += 1
    }
  }

  tally
}

spec fn Check.tally(self) -> Tally {
  Tally { linked: @linked, recovered: @recovered, phantoms: @phantoms }
}

// Whether a tally has the right counts for the rows above `height`.
spec fn tallies(
  tally: Tally,
  drawn: Grid<Separation>,
  found: Grid<Separation?>,
  height: Int,
) -> Bool {
  require height <= drawn.rows.size == found.rows.size, drawn.width == found.width

  rows = range_list(0, height)
  tally.linked == rows.sum(y => linked_in(drawn.rows[y], drawn.width))
    and tally.recovered == rows.sum(y => recovered_in(drawn.rows[y], found.rows[y], drawn.width))
    and tally.phantoms == rows.sum(y => phantoms_in(drawn.rows[y], found.rows[y], drawn.width))
}

// These three count the points that are left of column `width`.
spec fn linked_in(drawn: [Separation], width: Int) -> Int {
  require width <= drawn.size

  range_list(0, width).count(x => is_seen(drawn, x))
}

spec fn recovered_in(drawn: [Separation], found: [Separation?], width: Int) -> Int {
  require width <= drawn.size == found.size

  range_list(0, width).count(x => is_seen(drawn, x) and found[x] == drawn[x])
}

spec fn phantoms_in(drawn: [Separation], found: [Separation?], width: Int) -> Int {
  require width <= drawn.size == found.size

  range_list(0, width).count(x => not is_seen(drawn, x) and found[x] is not none)
}
