// Reads a layout from JSON, and checks every number in it.
must only panic explicitly

import json { Json }
import vectors { vec3 }
import extra/space
import ./frame { Direction, Frame, Vector }
import ./mirror { Mirror }
import ./path { Beam }

pub data Layout { beam: Beam, mirrors: List<Mirror> }

pub data Invalid { message: Text }

// How far from a right angle two of the beam's directions may be, since people round what they
// type.
const slack_degrees = 0.1

// Beyond these sizes, rounding would show in the report's thousandths of a millimeter.
type Position = [F64; 3] where it.all(part => part.abs() <= 1e9), "must be from -1e9 to 1e9"
type Diameter = F64 where 0.001 <= it <= 1e9, "must be from 0.001 to 1e9"
type Radius = F64 where it.abs() <= 1e9, "must be from -1e9 to 1e9, or left out for a flat mirror"

data LayoutEntry { beam: BeamEntry, mirrors: List<MirrorEntry> }
data BeamEntry { position: Position, direction: [F64; 3], up: [F64; 3], right: [F64; 3] }

data MirrorEntry {
  position: Position,
  azimuth: F64,
  elevation: F64,
  diameter: Diameter = 25.4,
  radius_of_curvature: Radius?,
}

LayoutEntry is Json

pub fn parse(source: [u8]) -> Layout {
  entry = json.decode_strict<LayoutEntry>(source, accepts_non_finite: false) catch e {
    fail invalid(place_of(e.path), "{e.reason}")
  }

  beam = beam_of(entry.beam)
  var mirrors = List<Mirror>()
  for at, listed in entry.mirrors { mirrors.push(mirror_of(listed, at + 1)) }
  Layout { beam, mirrors }
}

fn beam_of(entry: BeamEntry) -> Beam {
  forward = direction_named("direction", entry.direction)
  up = direction_named("up", entry.up)
  right = direction_named("right", entry.right)
  check_right_angle("direction and up", forward, up)
  check_right_angle("direction and right", forward, right)
  check_right_angle("up and right", up, right)

  is_right_handed = forward.cross(up).dot(right) > 0.0
  squared = Frame.upright(forward, up, is_right_handed) else panic("up is across the beam")
  Beam { position: vector_of(entry.position), frame: squared }
}

fn direction_named(name: Str, parts: [F64; 3]) -> Direction {
  frame.direction_of(vector_of(parts)) else fail invalid("beam.{name}", "can't be zero")
}

fn check_right_angle(names: Str, a: Vector, b: Vector) {
  degrees = space.angle_between(a, b).to_degrees()
  if (degrees - 90.0).abs() > slack_degrees {
    fail invalid("beam", "{names} must be perpendicular, but are {degrees.to_fixed(3)}° apart")
  }
}

fn mirror_of(entry: MirrorEntry, index: Int) -> Mirror {
  var curvature = 0.0
  if entry.radius_of_curvature is some(radius) {
    if radius.abs() < entry.diameter / 2.0 {
      fail invalid(
        "mirror {index}: radius_of_curvature",
        "must be at least half the diameter in size, or left out for a flat mirror",
      )
    }

    curvature = 1.0 / radius
  }

  facing = mirror.facing_from_tilt(entry.azimuth, entry.elevation)
  Mirror { center: vector_of(entry.position), facing, diameter: entry.diameter, curvature }
}

fn vector_of(parts: [F64; 3]) -> Vector { vec3(parts[0], parts[1], parts[2]) }

// Rewords a path such as "mirrors[0].azimuth", since mirrors count from 1 everywhere else. An
// unknown field's name is part of the path, so it may hold anything.
fn place_of(json_path: Str) -> Text {
  if json_path.is_empty() { return "the layout" }

  listed = json_path.strip_prefix("mirrors[") else return json_path
  (digits, some(rest)) = listed.cut(']') else return json_path
  index = digits.parse_digits(10)?.checked_add(1) else return json_path
  if rest.strip_prefix(".") is some(field) { "mirror {index}: {field}" } else { "mirror {index}" }
}

fn invalid(place: Str, problem: Str) -> Invalid { Invalid { message: "{place}: {problem}" } }
