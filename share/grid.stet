// Squares and rectangles, and what unfolding does to them.

// x grows to the east and y to the south, from 0 at the county's northwest corner.
pub data Square { x: Int, y: Int }

pub type Edge = north | east | south | west

// A rectangle, given by the grid lines round it. Line n runs between squares n - 1 and n.
pub data Area { west: Int, north: Int, east: Int, south: Int }

pub fn Area.width(self) -> Int { @east - @west }
pub fn Area.height(self) -> Int { @south - @north }
pub fn Area.square_count(self) -> Int { @width() * @height() }

pub fn Area.has(self, square: Square) -> Bool {
  @west <= square.x < @east and @north <= square.y < @south
}

pub fn Area.covers(self, other: Area) -> Bool {
  claim if result {
    every square: Square {
      if other.has(square) { @has(square) }
    }
  }

  // It's only false if a square would stick out, so a blanket may touch the county line.
  claim if not result and other.west < other.east and other.north < other.south {
    any square in [
      Square { x: other.west, y: other.north },
      Square { x: other.east - 1, y: other.south - 1 },
    ] {
      other.has(square) and not @has(square)
    }
  }

  @west <= other.west and other.east <= @east and @north <= other.north and other.south <= @south
}

// The squares come row by row, as text is read.
pub fn Area.squares(self) -> List<Square> {
  claim every square: Square { result.has(square) == @has(square) }
  claim result.all_distinct(square => square)
  claim if @west <= @east and @north <= @south {
    result.size == (@east - @west) * (@south - @north)
  }

  var squares = List<Square>()
  for y in @north..@south {
    invariant squares.all_distinct(square => square) and every listed in squares { listed.y < y }

    for x in @west..@east { squares.push(Square { x, y }) }
  }

  squares
}

// The new half that unfolding this edge would lay down.
pub fn Area.flap(self, edge: Edge) -> Area {
  claim result.width() == @width() and result.height() == @height()
  claim every square: Square { not (result.has(square) and @has(square)) }

  match edge {
    :north => Area { ..self, north: @north - @height(), south: @north }
    :east => Area { ..self, west: @east, east: @east + @width() }
    :south => Area { ..self, north: @south, south: @south + @height() }
    :west => Area { ..self, west: @west - @width(), east: @west }
  }
}

pub fn Area.unfolded(self, edge: Edge) -> Area {
  claim result.square_count() == 2 * @square_count()
  claim every square: Square {
    result.has(square) == (@has(square) or @flap(edge).has(square))
  }

  match edge {
    :north => Area { ..self, north: @north - @height() }
    :east => Area { ..self, east: @east + @width() }
    :south => Area { ..self, south: @south + @height() }
    :west => Area { ..self, west: @west - @width() }
  }
}

// The area as it was before this edge was unfolded.
pub fn Area.refolded(self, edge: Edge) -> Area {
  match edge {
    :north => Area { ..self, north: @north + @height() / 2 }
    :east => Area { ..self, east: @east - @width() / 2 }
    :south => Area { ..self, south: @south - @height() / 2 }
    :west => Area { ..self, west: @west + @width() / 2 }
  }
}

// Where a copy of what's on `square` lands when this edge is unfolded.
pub fn Area.mirror(self, edge: Edge, square: Square) -> Square {
  claim @is_mirrored(edge, square, result)
  claim @has(square) == @flap(edge).has(result)

  match edge {
    :north => Square { ..square, y: 2 * @north - 1 - square.y }
    :east => Square { ..square, x: 2 * @east - 1 - square.x }
    :south => Square { ..square, y: 2 * @south - 1 - square.y }
    :west => Square { ..square, x: 2 * @west - 1 - square.x }
  }
}

// Whether `far` is straight across the fold from `near`, with as many whole squares between the
// fold and one of them as between the fold and the other.
pub spec fn Area.is_mirrored(self, edge: Edge, near: Square, far: Square) -> Bool {
  match edge {
    :north => far.x == near.x and @north - (far.y + 1) == near.y - @north
    :east => far.y == near.y and far.x - @east == @east - (near.x + 1)
    :south => far.x == near.x and far.y - @south == @south - (near.y + 1)
    :west => far.y == near.y and @west - (far.x + 1) == near.x - @west
  }
}
