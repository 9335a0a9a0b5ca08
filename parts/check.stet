// Counts how much of a picture reads back as it was drawn.

part of stereogram

// How well the depth can be read back from a picture. Each number counts points.
pub data Check {
  linked: Int,
  // Linked points that were read with exactly the separation that they were drawn with.
  recovered: Int,
  // Points with no link that were given a depth anyway, because two cells matched by chance.
  phantoms: Int,
  // Whether the depths differ, but the linked points have fewer than two different separations.
  // While one shape shows, this is false even if another is missing.
  is_lost: Bool = false,
}

Check is Shown {
  fn text(self) -> Text {
    phantoms = @phantoms.with_noun("phantom", "phantoms")
    warning = if @is_lost { "; the depths differ, but the picture shows no shape" } else { "" }
    "{@recovered} of {@linked} linked points read back, with {phantoms}{warning}"
  }
}

// Compares the estimate with what was drawn. A poor score means that the strip is too narrow, or
// that the strip or tile has too few different values. A lost shape is too shallow for a whole
// cell, or too near the side, and can have a perfect score.
pub fn Stereogram.check<T: Owned + Equal>(self) -> Check {
  claim tallies(result, @separations, find_separations(@picture, @viewing), @picture.height())
  claim result.is_lost == (@depths_differ and not shows_a_shape(@separations.rows))

  found = find_separations(@picture, @viewing)
  var check = Check { linked: 0, recovered: 0, phantoms: 0 }
  for y, drawn in @separations.rows {
    invariant tallies(check, @separations, found, y)

    row = check_row(drawn, found.rows[y])
    check.linked += row.linked
    check.recovered += row.recovered
    check.phantoms += row.phantoms
  }

  Check { ..check, is_lost: @depths_differ and not links_two_separations(@separations.rows) }
}

fn check_row(drawn: [Separation], found: [Separation?]) -> Check {
  require drawn.size == found.size

  claim result.linked == linked_in(drawn, drawn.size)
  claim result.recovered == recovered_in(drawn, found, drawn.size)
  claim result.phantoms == phantoms_in(drawn, found, drawn.size)

  var check = Check { linked: 0, recovered: 0, phantoms: 0 }
  for x, is_linked in visible_points(drawn) {
    invariant check.linked == linked_in(drawn, x)
    invariant check.recovered == recovered_in(drawn, found, x)
    invariant check.phantoms == phantoms_in(drawn, found, x)

    if is_linked {
      check.linked += 1
      if found[x] == drawn[x] { check.recovered += 1 }
    } else if found[x] is not none {
      check.phantoms += 1
    }
  }

  check
}

// Whether a check has the right counts for the rows above `height`.
spec fn tallies(
  check: Check,
  drawn: Grid<Separation>,
  found: Grid<Separation?>,
  height: Int,
) -> Bool {
  require height <= drawn.rows.size == found.rows.size, drawn.width == found.width

  rows = range_list(0, height)
  check.linked == rows.sum(y => linked_in(drawn.rows[y], drawn.width))
    and check.recovered == rows.sum(y => recovered_in(drawn.rows[y], found.rows[y], drawn.width))
    and check.phantoms == rows.sum(y => phantoms_in(drawn.rows[y], found.rows[y], drawn.width))
}

// These three count the points that are left of column `width`.
spec fn linked_in(drawn: [Separation], width: Int) -> Int {
  require width <= drawn.size

  range_list(0, width).count(x => is_seen(drawn, x))
}

spec fn recovered_in(drawn: [Separation], found: [Separation?], width: Int) -> Int {
  require width <= drawn.size == found.size

  range_list(0, width).count(x => is_seen(drawn, x) and found[x] == drawn[x])
}

spec fn phantoms_in(drawn: [Separation], found: [Separation?], width: Int) -> Int {
  require width <= drawn.size == found.size

  range_list(0, width).count(x => not is_seen(drawn, x) and found[x] is not none)
}
