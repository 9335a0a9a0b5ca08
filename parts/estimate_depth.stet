// Reads the depths back from a picture. The module matching.stet finds its separations.

part of stereogram

// Estimates the depths that a viewer would see in any picture, in millimeters behind it. A point
// has none if its cells match at no comfortable separation, or equally well at two.
pub fn estimate_depth<T: Owned + Equal>(picture: Grid<T>, viewing: Viewing) -> Grid<F64?> {
  claim result.width == picture.width and result.rows.size == picture.rows.size
  claim every y, row in result.rows {
    every x, guess in row {
      if guess is some(depth) {
        any separation: Separation {
          supports(picture.rows[y], viewing, x, separation)
            and identical(depth, viewing.depth_at(F64(separation)))
        }
      }
    }
  }

  // It has a depth for just the points whose separations were found.
  spec read = find_separations(picture, viewing)
  claim every y, row in result.rows {
    every x, guess in row {
      identical(guess, read.rows[y][x].map(cells => viewing.depth_at(F64(cells))))
    }
  }

  find_separations(picture, viewing).map(found => found.map(cells => viewing.depth_at(F64(cells))))
}

// Estimates the depths from the picture, and undoes any compression, so that they can be compared
// with the depths that were given. They're only as fine as a whole cell of the separation that was
// drawn, so the less relief was kept, the coarser they are.
pub fn Stereogram.estimate_depth<T: Owned + Equal>(self) -> Grid<F64?> {
  spec read = find_separations(@picture, @viewing)

  claim result.width == @picture.width and result.rows.size == @picture.rows.size

  // It's what the picture alone gives, and owes nothing to the separations that were drawn.
  claim every y, row in result.rows {
    every x, guess in row {
      identical(guess, read.rows[y][x].map(cells => @given_depth(cells)))
    }
  }

  claim every y, row in result.rows {
    every x, guess in row {
      if guess is some(depth) {
        any separation: Separation {
          supports(@picture.rows[y], @viewing, x, separation)
            and identical(depth, @given_depth(separation))
        }
      }
    }
  }

  compression = @compression else return estimate_depth(@picture, @viewing)
  find_separations(@picture, @viewing)
    .map(found => found.map(cells => @viewing.depth_at(compression.undo(cells))))
}

// The depth that a separation stands for, in the scene as it was before any compression.
spec fn Stereogram.given_depth(self, separation: Separation) -> F64 {
  @viewing.depth_at(match @compression {
    some(report) => report.undo(separation)
    none => F64(separation)
  })
}
