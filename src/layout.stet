// Reads a layout from JSON, and checks every number in it.
must only panic explicitly

import json { Json }
import vectors { vec3 }
import extra/space
import ./clearance { Setup }
import ./frame { Direction, Frame, Vector }
import ./mirror { Mirror }
import ./path { Beam }
import ./solid { Obstacle, Rod }

pub data Layout {
  beam: Beam,
  mirrors: List<Mirror>,
  setup: Setup? = none,  // It's none unless the layout asks for the clearance check.
}

pub data Invalid { message: Text }

// How far from a right angle two of the beam's directions may be, since people round what they
// type.
const slack_degrees = 0.1

// Beyond these sizes, rounding would show in the report's thousandths of a millimeter.
type Position = [F64; 3] where it.all(part => part.abs() <= 1e9), "must be from -1e9 to 1e9"
type Diameter = F64 where 0.001 <= it <= 1e9, "must be from 0.001 to 1e9"
type Length = F64 where 0.0 <= it <= 1e9, "must be from 0 to 1e9"
type Radius = F64 where it.abs() <= 1e9, "must be from -1e9 to 1e9, or left out for a flat mirror"

data LayoutEntry {
  beam: BeamEntry,
  mirrors: List<MirrorEntry>,
  exit_length: Length?,
  obstacles: List<ObstacleEntry>?,
}

data BeamEntry {
  position: Position,
  direction: [F64; 3],
  up: [F64; 3],
  right: [F64; 3],
  diameter: Length?,
}

data MirrorEntry {
  position: Position,
  azimuth: F64,
  elevation: F64,
  diameter: Diameter = 25.4,
  radius_of_curvature: Radius?,
  hole_diameter: F64 = 0.0,
}

// A box has the first two fields, and a rod has the rest.
data ObstacleEntry {
  min: Position?,
  max: Position?,
  from: Position?,
  to: Position?,
  diameter: Length?,
}

// A null mustn't quietly turn the check off.
LayoutEntry is Json { null_is_none = false }
BeamEntry is Json { null_is_none = false }
ObstacleEntry is Json { null_is_none = false }
MirrorEntry is Json

pub fn parse(source: [u8]) -> Layout {
  entry = json.decode_strict<LayoutEntry>(source, accepts_non_finite: false) catch e {
    fail invalid(place_of(e.path), "{e.reason}")
  }

  beam = beam_of(entry.beam)
  var mirrors = List<Mirror>()
  for at, listed in entry.mirrors { mirrors.push(mirror_of(listed, at + 1)) }
  Layout { beam, mirrors, setup: setup_of(entry) }
}

fn beam_of(entry: BeamEntry) -> Beam {
  forward = direction_named("direction", entry.direction)
  up = direction_named("up", entry.up)
  right = direction_named("right", entry.right)
  check_right_angle("direction and up", forward, up)
  check_right_angle("direction and right", forward, right)
  check_right_angle("up and right", up, right)

  is_right_handed = forward.cross(up).dot(right) > 0.0
  squared = Frame.upright(forward, up, is_right_handed) else panic("up is across the beam")
  Beam { position: vector_of(entry.position), frame: squared }
}

fn direction_named(name: Str, parts: [F64; 3]) -> Direction {
  frame.direction_of(vector_of(parts)) else fail invalid("beam.{name}", "can't be zero")
}

fn check_right_angle(names: Str, a: Vector, b: Vector) {
  degrees = space.angle_between(a, b).to_degrees()
  if (degrees - 90.0).abs() > slack_degrees {
    fail invalid("beam", "{names} must be perpendicular, but are {degrees.to_fixed(3)}° apart")
  }
}

fn mirror_of(entry: MirrorEntry, index: Int) -> Mirror {
  var curvature = 0.0
  if entry.radius_of_curvature is some(radius) {
    if radius.abs() < entry.diameter / 2.0 {
      fail invalid(
        "mirror {index}: radius_of_curvature",
        "must be at least half the diameter in size, or left out for a flat mirror",
      )
    }

    curvature = 1.0 / radius
  }

  if not (0.0 <= entry.hole_diameter < entry.diameter) {
    fail invalid("mirror {index}: hole_diameter", "must be at least 0, and less than the diameter")
  }

  facing = mirror.facing_from_tilt(entry.azimuth, entry.elevation)
  Mirror {
    center: vector_of(entry.position),
    facing,
    diameter: entry.diameter,
    curvature,
    hole_diameter: entry.hole_diameter,
    listed_tilt: (entry.azimuth, entry.elevation),
  }
}

fn setup_of(entry: LayoutEntry) -> Setup? {
  if entry.beam.diameter is none and entry.exit_length is none and entry.obstacles is none {
    return none
  }

  var obstacles = List<Obstacle>()
  for at, listed in entry.obstacles else [] { obstacles.push(obstacle_of(listed, at + 1)) }
  Setup {
    beam_diameter: entry.beam.diameter else 0.0,
    exit_length: entry.exit_length else 100.0,
    obstacles,
  }
}

fn obstacle_of(entry: ObstacleEntry, index: Int) -> Obstacle {
  place = "obstacle {index}"
  is_box = entry.min is not none or entry.max is not none
  is_rod = entry.from is not none or entry.to is not none or entry.diameter is not none
  if is_box == is_rod {
    fail invalid(place, "must be either a box (min and max) or a rod (from, to and diameter)")
  }

  if is_rod {
    from = entry.from else fail missing(place, "from")
    to = entry.to else fail missing(place, "to")
    diameter = entry.diameter else fail missing(place, "diameter")
    return :rod(Rod { from: vector_of(from), to: vector_of(to), diameter })
  }

  low = entry.min else fail missing(place, "min")
  high = entry.max else fail missing(place, "max")
  bounds = space.Bounds { low: vector_of(low), high: vector_of(high) }
  if bounds.is_empty() { fail invalid(place, "min can't be above max") }
  :box(bounds)
}

fn vector_of(parts: [F64; 3]) -> Vector { vec3(parts[0], parts[1], parts[2]) }

// Rewords a path such as "mirrors[0].azimuth", since mirrors count from 1 everywhere else. An
// unknown field's name is part of the path, so it may hold anything.
fn place_of(json_path: Str) -> Text {
  if json_path.is_empty() { return "the layout" }

  item_place(json_path, "mirror") else item_place(json_path, "obstacle") else json_path
}

fn item_place(json_path: Str, noun: Str) -> Text? {
  listed = try json_path.strip_prefix("{noun}s[")
  (digits, some(rest)) = listed.cut(']') else return none
  index = try digits.parse_digits(10)?.checked_add(1)
  if rest.strip_prefix(".") is some(field) { "{noun} {index}: {field}" } else { "{noun} {index}" }
}

fn missing(place: Str, field: Str) -> Invalid { invalid("{place}: {field}", "is needed") }

fn invalid(place: Str, problem: Str) -> Invalid { Invalid { message: "{place}: {problem}" } }
