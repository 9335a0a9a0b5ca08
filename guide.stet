// Draws the two marks that go above a picture, to help a beginner's eyes settle.

import ./grid { Grid }
import ./viewing { Separation }

pub type GuideProblem =
  | empty_picture
  | bad_size(size: Int)
  | marks_would_touch(size: Int, spacing: Int)
  | marks_would_not_fit(needed: Int, width: Int)

GuideProblem is Shown {
  fn text(self) -> Text {
    match self {
      :empty_picture => "the picture has no cells"
      :bad_size(size) => "a mark's size has to be at least 1, and not {size}"
      :marks_would_touch(size, spacing) =>
        "marks of size {size} would touch at a spacing of {spacing}"
      :marks_would_not_fit(needed, width) =>
        "the marks need {needed} columns, but the picture has {width}"
    }
  }
}

// Centers two square marks whose left edges are `spacing` apart. An odd blank goes on the right.
pub fn draw_marks<T: Owned + Copy>(
  width: Size,
  spacing: Separation,
  size: Int,
  mark: T,
  blank: T,
) -> Grid<T> fails GuideProblem {
  proved require size >= 1

  if size >= spacing { fail :marks_would_touch(size, spacing) }
  if spacing + size > width { fail :marks_would_not_fit(spacing + size, width) }
  first = (width - spacing - size) / 2
  second = first + spacing
  Grid.filled_by(width, size, (x, _) => {
    if first <= x < first + size or second <= x < second + size { mark } else { blank }
  })
}
