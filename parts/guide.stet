// Chooses the spacing of a picture's guide. The module guide.stet draws its marks.

part of stereogram

// Makes a grid to put above the picture, with two square marks whose sides are `size` cells. A
// viewer relaxes their eyes until the two become three, and is then looking at the background.
//
// To lead the eyes elsewhere, give a depth in the same terms as the scene's. It needn't be in the
// scene, but it's refused if its spacing would be outside the comfortable range.
pub fn Stereogram.guide<T: Owned + Copy>(
  self,
  mark: T,
  blank: T,
  size: Int = 1,
  depth: F64? = none,
) -> Grid<T> fails GuideProblem {
  // The marks are whole, apart and in their place, and never strain the eyes.
  claim if succeeds {
    any spacing: Separation {
      @is_guide_spacing(spacing, depth)
        and is_comfortable(@viewing, spacing)
        and is_guide(result, @picture.width, spacing, size, mark, blank)
    }
  }

  // Where there's a spacing, it's the one that's used, and only a lack of room is refused.
  claim every spacing: Separation {
    if @is_guide_spacing(spacing, depth) {
      succeeds == has_room(@picture.width, spacing, size)
        and if succeeds { is_guide(result, @picture.width, spacing, size, mark, blank) }
    }
  }

  background = widest_separation(@separations.rows) else fail :empty_picture
  if size < 1 { fail :bad_size(size) }
  spacing = match depth {
    some(given) => spacing_for(given, @viewing, @compression)
    none => background
  }

  draw_marks(@picture.width, spacing, size, mark, blank)
}

// Whether a guide for some depth, or for none, should have this spacing.
spec fn Stereogram.is_guide_spacing(self, spacing: Int, depth: F64?) -> Bool {
  @picture.width > 0 and @picture.rows.size > 0 and match depth {
    some(given) => is_spacing_for(spacing, given, @viewing, @compression)
    none => is_widest(spacing, @separations.rows)
  }
}
