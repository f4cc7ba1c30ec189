// Where a page lies on the ground, and how to convert between the two.
import ./geometry { Dimensions, Point, direction_of, onto_axis, point }

// "Ground" coordinates are the path's own. "Paper" coordinates are in the page's units, from its
// bottom left corner, with x to the right and y up.
pub data Frame {
  // The middle of the page, on the ground.
  center: Point,
  // How many degrees the page is turned counterclockwise from the ground's axes.
  rotation: F64,
  // In paper units.
  size: Dimensions,
  // Ground units for each paper unit.
  scale: F64,
}

pub fn Frame.to_paper(self, ground: Point) -> Point { @to_paper_along(@axis(), ground) }

// Returns the direction of the page's x axis on the ground.
internal fn Frame.axis(self) -> Point { direction_of(@rotation) }

// The axis takes longer to work out than the rest does, so a loop gets it once and passes it here.
internal fn Frame.to_paper_along(self, axis: Point, ground: Point) -> Point {
  onto_axis(ground - @center, axis) / @scale + @middle()
}

pub fn Frame.to_ground(self, paper: Point) -> Point {
  ((paper - @middle()) * @scale).rotate(@axis()) + @center
}

// Returns the page's corners on the ground, counterclockwise from its bottom left.
pub fn Frame.corners(self) -> [Point; 4] {
  [
    @to_ground(point(0.0, 0.0)),
    @to_ground(point(@size.width, 0.0)),
    @to_ground(point(@size.width, @size.height)),
    @to_ground(point(0.0, @size.height)),
  ]
}

fn Frame.middle(self) -> Point { point(@size.width, @size.height) / 2.0 }
