// A curve that's made of short straight parts. A place on it is given by how far along it is.
import shading { Vec2, saturate }
import ./body { Body }

// `marks` says how far along each point is.
pub type Line { pub readonly points: List<Vec2>, marks: List<F32> }
  where points.size >= 2 and marks.size == points.size

// The point of a line that's nearest to some place, and how far it is from that place.
pub data Nearest { at: Vec2, along: F32, gap: F32 }

pub fn Line.new(take points: List<Vec2>) -> Line {
  require points.size >= 2

  var marks: List<F32> = [0]
  for i in 1..points.size {
    marks.push(marks[i - 1] + (points[i] - points[i - 1]).length())
  }

  Line { points, marks }
}

pub fn Line.length(self) -> F32 { @marks[@marks.size - 1] }

// Beyond either end, this is the end itself.
pub fn Line.point_at(self, along: F32) -> Vec2 {
  after = @marks.partition_point(mark => mark < along).clamp(1, @marks.size - 1)
  (from, to) = (@marks[after - 1], @marks[after])
  @points[after - 1].mix(@points[after], saturate((along - from) / max(to - from, 0.0001)))
}

pub fn Line.middle(self) -> Vec2 { @point_at(@length() / 2) }

// The way that the line runs, taken over a few cells so that it turns smoothly.
pub fn Line.heading_at(self, along: F32) -> Vec2 {
  (@point_at(along + 2) - @point_at(along - 2)).normalize_or_zero()
}

// This is none if the line doesn't come within `reach` of the place.
pub fn Line.nearest(self, place: Vec2, reach: F32) -> Nearest? {
  var best: Nearest? = none, out_of_reach_until: F32 = 0
  for i in 1..@points.size {
    if @marks[i] < out_of_reach_until { continue }
    (from, span) = (@points[i - 1], @points[i] - @points[i - 1])
    share = saturate((place - from).dot(span) / max(span.length_squared(), 0.0001))
    at = from + span * share
    (along, gap) = (@marks[i - 1] + span.length() * share, (at - place).length())
    if gap < (best?.gap else reach) { best = Nearest { at, along, gap } }

    // Even if the line headed straight for the place from here, it would need this long to get
    // near.
    out_of_reach_until = along + gap - reach
  }

  best
}

pub fn Line.nearest_anywhere(self, place: Vec2) -> Nearest {
  start = Nearest { at: @points[0], along: 0, gap: (@points[0] - place).length() }
  @nearest(place, start.gap) else start
}

pub fn Line.gap_to(self, place: Vec2) -> F32 { @nearest_anywhere(place).gap }

spec fn is_in_reach(body: Body, line: Line, place: Vec2, reach: F32) -> Bool {
  line.nearest(place, reach) is some(found) and body.connects(place, found.at)
}

// Which of several lines is nearest to a place, and where. Only those count that can be reached
// without leaving the body, so a limb is never mistaken for the one that lies beside it.
pub fn nearest_on_body(body: Body, lines: [Line], place: Vec2, reach: F32) -> (Int, Nearest)? {
  claim (result is not none) == any line in lines { is_in_reach(body, line, place, reach) }

  var best: (Int, Nearest)? = none, least_gap = reach
  for index, line in lines {
    invariant if best is none { identical(least_gap, reach) }

    nearest = line.nearest(place, least_gap) else continue
    if body.connects(place, nearest.at) {
      (best, least_gap) = (some((index, nearest)), nearest.gap)
    }
  }

  best
}
