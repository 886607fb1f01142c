// Fits a layout to the panels, and says where each of its points falls in each view.
import vectors { vec2, vec3 }
import extra/space
import ../clearance { Outcome }
import ../frame { Vector }
import ../leg { Leg }
import ../mirror { Mirror }
import ../path { Beam, Trace }
import ../solid { Obstacle }
import ./outline
import ./svg { Point }

pub const panel_size = vec2(500.0, 380.0)

// The space around the layout, for labels and arrows.
const margin = 56.0

// With no mirrors, a scene can be a single point. Even the smallest mirror needs more than this.
const least_mm_per_pixel = 1e-6

// The axes are 0, 1 and 2 for x, y and z.
pub table View | title: Str | rightward: vectors.Axis | upward: vectors.Axis {
  top          | "Top"      | 0                       | 1
  front        | "Front"    | 0                       | 2
  side         | "Side"     | 1                       | 2
}

pub fn View.flatten(self, v: Vector) -> Point {
  vec2(v.component(@rightward), -v.component(@upward))
}

pub fn View.toward_reader(self) -> Vector {
  axes = [vec3(1.0, 0.0, 0.0), vec3(0.0, 1.0, 0.0), vec3(0.0, 0.0, 1.0)]
  axes[@rightward].cross(axes[@upward])
}

// What the views show. They share a center and a scale, so that they line up.
pub type Scene {
  pub readonly traced: Trace,
  pub readonly mirrors: [Mirror],
  pub readonly outcome: Outcome,
  pub readonly legs: List<Leg>,  // Those that have a width to show.
  pub readonly end: Vector,
  pub readonly center: Vector,
  pub readonly pixels_per_mm: F64,
}

pub fn Scene.new(traced: Trace, mirrors: [Mirror], outcome: Outcome = :not_asked) -> Scene {
  from mirrors

  var bounds = space.Bounds.from_points([traced.entering.position])
  for each_mirror in mirrors {
    // A curved face and its backing lie between the rim and a copy of it around the center.
    to_center = each_mirror.center - each_mirror.outer_rim().center
    for point in outline.rim(each_mirror) {
      bounds = bounds.expand_to_point(point).expand_to_point(point + to_center)
    }
  }

  last_length = last_leg(traced, mirrors, outcome, bounds)
  end = traced.leaving.position + traced.leaving.frame.forward * last_length
  bounds = bounds.expand_to_point(end)

  var legs = List<Leg>()
  if outcome.setup() is some(setup) {
    for obstacle in setup.obstacles { bounds = bounds.union(obstacle.bounds()) }
    if setup.beam_diameter != 0.0 { legs = leg.follow(traced, setup.beam_diameter, last_length) }
    for run in legs { bounds = bounds.union(run.bounds()) }
  }

  room = panel_size - vec2(margin, margin) * 2.0
  var mm_per_pixel = least_mm_per_pixel
  for view in View.all {
    mm_per_pixel = max(mm_per_pixel, (view.flatten(bounds.size()) / room).max_abs_component())
  }

  Scene {
    traced,
    mirrors,
    outcome,
    legs,
    end,
    center: bounds.center(),
    pixels_per_mm: 1.0 / mm_per_pixel,
  }
}

// Returns how much of the leaving beam to draw. A lost ray goes as far as the mirror that it
// missed.
fn last_leg(traced: Trace, mirrors: [Mirror], outcome: Outcome, bounds: space.Bounds<F64>) -> F64 {
  if outcome is :checked(setup, _) { return setup.exit_length }
  if mirrors.is_empty() { return 100.0 }

  usual = bounds.size().max_abs_component() * 0.45
  stop = traced.stop else return usual
  to_missed = mirrors[stop.index - 1].center - traced.leaving.position
  max(usual, to_missed.dot(traced.leaving.frame.forward) * 1.15)
}

pub fn Scene.obstacles(self) -> [Obstacle] {
  if @outcome.setup() is some(setup) { setup.obstacles } else { [] }
}

// The central ray along one leg. Unlike a `Leg`, it's there whether or not a width is shown.
pub data Stretch { start: Beam, end: Vector }

// The legs count from 0 here, and the last one follows the last hit.
pub fn Scene.stretch(self, at: Int) -> Stretch {
  hit = @traced.hits.get(at) else return Stretch { start: @traced.leaving, end: @end }
  Stretch { start: hit.arriving, end: hit.contact.point }
}

pub fn Scene.place(self, view: View, point: Vector) -> Point {
  panel_size / 2.0 + view.flatten(point - @center) * @pixels_per_mm
}

pub fn Scene.place_all(self, view: View, points: [Vector]) -> List<Point> {
  points.map(point => @place(view, point))
}
