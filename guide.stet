// Draws the two marks that go above a picture, to help a beginner's eyes settle.

import ./compression { Compression }
import ./grid { Grid }
import ./viewing { Separation, Viewing, is_comfortable, whole_cells }

pub type GuideProblem =
  | empty_picture
  | bad_size(size: Int)
  | bad_depth
  | uncomfortable_depth(spacing: Int, narrowest: Int, widest: Int)
  | marks_would_touch(size: Int, spacing: Int)
  | marks_would_not_fit(needed: Int, width: Int)

GuideProblem is Shown {
  fn text(self) -> Text {
    match self {
      :empty_picture => "the picture has no cells"
      :bad_size(size) => "a mark's size has to be at least 1, and not {size}"
      :bad_depth => "the depth isn't a place in front of the eyes"
      :uncomfortable_depth(spacing, narrowest, widest) =>
        "the depth needs a spacing of {spacing}, but only {narrowest} to {widest} is comfortable"
      :marks_would_touch(size, spacing) =>
        "marks of size {size} would touch at a spacing of {spacing}"
      :marks_would_not_fit(needed, width) =>
        "the marks need {needed} columns, but the picture has {width}"
    }
  }
}

// Returns the separation that a point at some depth would have in a scene with this compression.
pub fn spacing_for(depth: F64, viewing: Viewing, compression: Compression?) -> Separation
    fails GuideProblem {
  claim if succeeds { is_spacing_for(result, depth, viewing, compression) }
  claim every spacing: Separation {
    if is_spacing_for(spacing, depth, viewing, compression) { succeeds and result == spacing }
  }

  steps = viewing.steps_for(depth) else fail :bad_depth
  spacing = match compression {
    some(report) => report.apply(steps)
    none => whole_cells(steps)
  }

  // Only the scene was fitted to the range, so a depth beyond it could strain the eyes.
  if not (viewing.narrowest <= spacing <= viewing.widest) {
    fail :uncomfortable_depth(spacing, viewing.narrowest, viewing.widest)
  }

  spacing
}

// Centers two square marks whose left edges are `spacing` apart. An odd blank goes on the right.
pub fn draw_marks<T: Owned + Copy>(
  width: Size,
  spacing: Separation,
  size: Int,
  mark: T,
  blank: T,
) -> Grid<T> fails GuideProblem {
  proved require size >= 1

  claim succeeds == has_room(width, spacing, size)
  claim if succeeds { is_guide(result, width, spacing, size, mark, blank) }

  if size >= spacing { fail :marks_would_touch(size, spacing) }
  if spacing + size > width { fail :marks_would_not_fit(spacing + size, width) }
  first = (width - spacing - size) / 2
  second = first + spacing
  Grid.filled_by(width, size, (x, _) => {
    if first <= x < first + size or second <= x < second + size { mark } else { blank }
  })
}

// Whether a spacing is comfortable, and is the separation of a depth after any compression.
pub spec fn is_spacing_for(
  spacing: Int,
  depth: F64,
  viewing: Viewing,
  compression: Compression?,
) -> Bool {
  is_comfortable(viewing, spacing)
    and viewing.steps_for(depth) is some(steps)
    and match compression {
      some(report) => report.maps(steps, spacing)
      none => spacing == whole_cells(steps)
    }
}

pub spec fn has_room(width: Int, spacing: Int, size: Int) -> Bool {
  1 <= size < spacing and spacing + size <= width
}

pub spec fn is_guide<T: Owned>(
  marks: Grid<T>,
  width: Int,
  spacing: Int,
  size: Int,
  mark: T,
  blank: T,
) -> Bool {
  first = (width - spacing - size) / 2
  marks.width == width and has_two_marks(marks, first, first + spacing, size, mark, blank)
}

// Whether a grid is blank but for two whole squares, which start in these columns and don't touch.
spec fn has_two_marks<T: Owned>(
  marks: Grid<T>,
  first: Int,
  second: Int,
  size: Int,
  mark: T,
  blank: T,
) -> Bool {
  marks.rows.size == size
    and 0 <= first < first + size < second < second + size <= marks.width
    and every row in marks.rows {
      every x, cell in row {
        identical(cell, if 0 <= x - first < size or 0 <= x - second < size { mark } else { blank })
      }
    }
}
