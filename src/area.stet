// The outline of a study area. Its corners are whole micrometres, so what it holds is exact.
import ./geometry { Place }

pub data Edge { start: Place, end: Place }

// This is positive if `place` is to the left of the edge, and 0 if it's in line with it.
fn Edge.side_of(self, place: Place) -> i128 {
  i128(@end.x - @start.x) * (place.y - @start.y) - i128(@end.y - @start.y) * (place.x - @start.x)
}

fn Edge.touches(self, place: Place) -> Bool {
  min(@start.y, @end.y) <= place.y <= max(@start.y, @end.y)
    and min(@start.x, @end.x) <= place.x <= max(@start.x, @end.x)
    and @side_of(place) == 0
}

// An edge includes its southern end and not its northern one. So where a corner is due east of
// `place`, the outline counts once if it passes through, and twice or never if it turns back.
fn Edge.passes_east_of(self, place: Place) -> Bool {
  if @start.y <= place.y < @end.y { return @side_of(place) > 0 }
  @end.y <= place.y < @start.y and @side_of(place) < 0
}

pub type Area { pub readonly edges: List<Edge> }

// The last corner is joined to the first.
pub fn Area.new(corners: [Place]) -> Area {
  edges = List.filled_by(corners.size, at => Edge {
    start: corners[at],
    end: corners[(at + 1) % corners.size],
  })

  Area { edges }
}

// Whether `place` is on the outline, or inside it by the even-odd rule.
pub fn Area.holds(self, place: Place) -> Bool {
  @edges.any(edge => edge.touches(place))
    or @edges.count(edge => edge.passes_east_of(place)) % 2 == 1
}

// Whether every corner is in the rectangle from the origin to `north_east`, or on its border.
pub fn Area.stays_within(self, north_east: Place) -> Bool {
  @edges.all(edge => 0 <= edge.start.x <= north_east.x and 0 <= edge.start.y <= north_east.y)
}

// Whether the outline goes from one corner straight to another more than once, in the same
// direction. By the even-odd rule, the second time would cancel the first.
pub fn Area.repeats_an_edge(self) -> Bool {
  steps = @edges.filter(edge => edge.start != edge.end)
  Set.of(steps).size < steps.size
}
