// The routes that a brush can take. A route is a list of points that are close enough together to
// look smooth, with y running down.
import math { tau }
import shading { Vec2, direction, vec2 }

pub type Route = List<Vec2>

const points_per_bend = 8

// A smooth curve through points that are written as "0,0 10,-5 20,0". A "!" after a point makes a
// corner there.
pub fn curve(text: Str) -> Route {
  var route = Route(), run = Route()
  for word in text.split(' ') {
    run.push(parse_point(word))
    if word.ends_with("!") {
      route.extend(smooth(run))
      run = [parse_point(word)]
    }
  }

  route + smooth(run)
}

// Straight lines between points that are written as for `curve`.
pub fn lines(text: Str) -> Route { text.split(' ').list().map(parse_point) }

fn parse_point(word: Str) -> Vec2 {
  (left, right) = (word.strip_suffix("!") else word).cut(',')
  (some(x), some(y)) = (left.to_float(), right?.to_float()) else panic("{word} isn't a point")
  vec2(F32(x), F32(y))
}

// A Catmull-Rom spline through the knots.
pub fn smooth(knots: [Vec2]) -> Route {
  var route: Route = [knots[0]]
  for k in 1..knots.size {
    (from, to) = (knots[k - 1], knots[k])
    leaving = from + (to - knots[max(k - 2, 0)]) / 6
    arriving = to - (knots[min(k + 1, knots.size - 1)] - from) / 6
    for step in 1..=points_per_bend {
      route.push(bezier(from, leaving, arriving, to, F32(step) / points_per_bend))
    }
  }

  route
}

pub fn bezier(from: Vec2, leaving: Vec2, arriving: Vec2, to: Vec2, t: F32) -> Vec2 {
  rest = 1 - t
  (from * rest + leaving * (3 * t)) * (rest * rest) + (arriving * (3 * rest) + to * t) * (t * t)
}

pub fn line(from_x: F32, from_y: F32, to_x: F32, to_y: F32) -> Route {
  [vec2(from_x, from_y), vec2(to_x, to_y)]
}

// A line whose middle is pushed aside by `sag`, which is downward if it runs to the right.
pub fn bow(from: Vec2, to: Vec2, sag: F32) -> Route {
  aside = (to - from).normalize_or_zero().perpendicular() * (sag * 4 / 3)
  (leaving, arriving) = (from.mix(to, 0.3) + aside, from.mix(to, 0.7) + aside)
  List.filled_by(13, k => bezier(from, leaving, arriving, to, F32(k) / 12))
}

// It begins and ends at the top.
pub fn oval(x: F32, y: F32, across: F32, down: F32) -> Route {
  List.filled_by(41, k => vec2(x, y) + direction((0.75 - F32(k) / 40) * tau) * vec2(across, down))
}

pub fn circle(x: F32, y: F32, radius: F32) -> Route { oval(x, y, radius, radius) }

pub fn box(left: F32, top: F32, right: F32, bottom: F32) -> Route {
  [vec2(left, top), vec2(left, bottom), vec2(right, bottom), vec2(right, top), vec2(left, top)]
}

// The outline of something that's the same on both sides, from the curve down its right side.
pub fn turned(text: Str) -> Route {
  right = curve(text)
  top = vec2(0, right[0].y)
  var route: Route = [top]
  route.extend(mirrored(right) + right.reversed())
  route.push(top)
  route
}

pub fn mirrored(route: [Vec2]) -> Route { route.map(point => vec2(-point.x, point.y)) }

pub fn length(route: [Vec2]) -> F32 {
  var total: F32 = 0
  for k in 1..route.size { total += (route[k] - route[k - 1]).length() }
  total
}

// The points that cut a route into pieces of equal length.
pub fn divided(route: [Vec2], pieces: Int) -> Route {
  require route.size >= 2 and pieces >= 1

  spacing = length(route) / F32(pieces)
  var points = Route(), leg = 1, passed: F32 = 0
  for k in 0..=pieces {
    wanted = F32(k) * spacing
    while leg < route.size - 1 and passed + (route[leg] - route[leg - 1]).length() < wanted {
      passed += (route[leg] - route[leg - 1]).length()
      leg += 1
    }

    (from, to) = (route[leg - 1], route[leg])
    points.push(from.mix(to, min((wanted - passed) / max((to - from).length(), 1e-6), 1)))
  }

  points
}

// Where a drawing stands. Its origin goes to `at`, and `facing` is -1 to mirror it.
pub data Stance { at: Vec2 = Vec2.zero(), scale: F32 = 1, facing: F32 = 1, turn: Vec2 = vec2(1, 0) }

pub fn Stance.place(self, point: Vec2) -> Vec2 { @at + @aim(point) }

pub fn Stance.aim(self, offset: Vec2) -> Vec2 {
  offset.rotate(@turn) * vec2(@facing * @scale, @scale)
}

// The stance of a part that's attached at `joint`, and turned clockwise about it.
pub fn Stance.jointed(self, joint: Vec2, angle: F32 = 0, scale: F32 = 1) -> Stance {
  turn = @turn.rotate(direction(angle))
  Stance { at: @place(joint), scale: @scale * scale, facing: @facing, turn }
}
