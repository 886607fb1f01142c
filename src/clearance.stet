// Checks that a traced beam clears the obstacles, the other mirrors and each mirror's rim.
import ./footprint
import ./gap
import ./leg { Leg }
import ./mirror { Mirror }
import ./path { Hit, Trace }
import ./rebound
import ./solid { Obstacle, Solid }

// What a layout adds to turn the check on.
pub data Setup { beam_diameter: F64, exit_length: F64, obstacles: List<Obstacle> }

pub type Thing = obstacle(Int) | mirror(Int)  // Each counts from 1.

pub data Nearest { thing: Thing, gap: F64 }
pub type Rim = measured(width: F64, margin: F64) | too_oblique

// The least number that prints as 0.001.
const least_printed = 0.0005

pub fn Nearest.is_blocked(self) -> Bool { not (@gap >= least_printed) }

fn is_spill(margin: F64) -> Bool { not (margin > -least_printed) }

pub fn Rim.passes(self) -> Bool { self is :measured(_, margin) and not is_spill(margin) }

pub type Clearance {
  pub readonly legs: List<Nearest?>,  // A leg has none if it has nothing to clear.
  pub readonly rims: List<Rim>,
  pub readonly is_too_wide: Bool,  // If so, both lists stop before that leg.
}

pub fn Clearance.is_clear(self) -> Bool {
  // The numbers are written out, so that a slip in the constant is caught. A NaN is never clear.
  claim result
    == (not @is_too_wide
      and (every found in @legs {
        if found is some(nearest) { nearest.gap >= 0.0005 }
      })
      and (every rim in @rims { rim is :measured(_, margin) and margin > -0.0005 }))

  not @is_too_wide
    and not @legs.any(found => found is some(nearest) and nearest.is_blocked())
    and @rims.all(rim => rim.passes())
}

// Whether the layout asked for the check, and what it found.
pub type Outcome =
  | not_asked
  | stopped_early(Setup)  // A beam that missed a mirror isn't checked.
  | checked(Setup, Clearance)

pub fn Outcome.of(traced: Trace, take asked: Setup?) -> Outcome {
  claim (result is :not_asked) == (asked is none)
  claim (result is :checked(_, _)) == (asked is not none and traced.stop is none)

  setup = asked else return :not_asked
  if check(traced, setup) is some(found) { :checked(setup, found) } else { :stopped_early(setup) }
}

pub fn Outcome.setup(self) -> read Setup? {
  match self {
    :not_asked => none
    :stopped_early(setup) | :checked(setup, _) => setup
  }
}

// Returns none if the beam didn't get through.
pub fn check(traced: Trace, setup: Setup) -> Clearance? {
  claim (result is none) == (traced.stop is not none)

  // Unless the beam grows too wide, every leg and every rim counts toward the verdict.
  claim if result is some(checked) and not checked.is_too_wide {
    checked.legs.size == traced.hits.size + 1 and checked.rims.size == traced.hits.size
  }

  if traced.stop is not none { return none }

  mirrors = traced.hits.map(hit => hit.mirror)
  things = things_among(setup.obstacles, mirrors)
  followed = leg.follow(traced, setup.beam_diameter, setup.exit_length)
  var legs = List<Nearest?>(), rims = List<Rim>()
  for at, run in followed {
    invariant legs.size == at and rims.size == min(at, traced.hits.size)

    ends = mirrors[max(at - 1, 0)..min(at + 1, mirrors.size)]
    legs.push(
      nearest_to(
        run,
        things,
        thing => thing is :mirror(index) and is_at_end(mirrors[index - 1], ends),
      )
    )
    if traced.hits.get(at) is some(hit) { rims.push(rim_at(run, hit)) }
  }

  Clearance { legs, rims, is_too_wide: followed.size <= mirrors.size }
}

// This is the double-pass rule. A leg needn't clear the mirrors at its ends, wherever else in the
// layout they're listed.
fn is_at_end(listed: Mirror, ends: [Mirror]) -> Bool { ends.any(end => listed.is_same_as(end)) }

fn rim_at(arriving: Leg, hit: Hit) -> Rim {
  // It passes just if the beam has a footprint, spills neither over the outer rim nor into a hole,
  // and doesn't strike the mirror again.
  claim (result is :measured(_, margin) and margin > -0.0005)
    == (footprint.exists(hit)
      and footprint.margin(arriving, hit) > -0.0005
      and (not (hit.mirror.hole_diameter > 0.0) or footprint.hole_margin(arriving, hit) > -0.0005)
      and not rebound.strikes_again(hit, arriving.section_at(arriving.length)))

  // The margin never promises more room than there is to either rim.
  claim if result is :measured(_, margin) {
    not (margin > footprint.margin(arriving, hit))
      and not (hit.mirror.hole_diameter > 0.0 and margin > footprint.hole_margin(arriving, hit))
  }

  if not footprint.exists(hit) { return :too_oblique }

  outer = footprint.margin(arriving, hit)
  margin = if hit.mirror.has_hole() {
    min(outer, footprint.hole_margin(arriving, hit))
  } else {
    outer
  }

  if not is_spill(margin) and rebound.strikes_again(hit, arriving.section_at(arriving.length)) {
    return :too_oblique
  }

  :measured(arriving.width_at(arriving.length), margin)
}

// They're in the order that settles a tie.
fn things_among(obstacles: [Obstacle], mirrors: [Mirror]) -> List<(Thing, Solid)> {
  var things = List<(Thing, Solid)>()
  for at, obstacle in obstacles {
    things.push((:obstacle(at + 1), Solid.of_obstacle(obstacle)))
  }

  for at, mirror in mirrors { things.push((:mirror(at + 1), Solid.of_mirror(mirror))) }
  things
}

// A gap has to be half a digit below a printed one to print as less. This is a little under that,
// to leave room for rounding.
const least_drop = 0.98 * least_printed

// Returns the first thing with the least gap as printed.
fn nearest_to(run: Leg, things: [(Thing, Solid)], is_exempt: fn(Thing) -> Bool) -> Nearest? {
  var nearest: Nearest? = none, printed = F64.infinity()
  for (thing, solid) in things {
    if is_exempt(thing) { continue }

    ceiling = printed - least_drop
    found = gap.least(run, solid, ceiling)
    if found >= ceiling { continue }

    rounded = as_printed(found)
    if rounded >= printed { continue }

    nearest = Nearest { thing, gap: found }
    printed = rounded
  }

  nearest
}

fn as_printed(millimeters: F64) -> F64 {
  millimeters.to_fixed(3).to_float() else panic("a printed number reads back")
}
