// Follows the central ray and its frame from mirror to mirror.
import vectors { Vec2, vec2 }
import ./frame { Frame, Vector }
import ./mirror { Contact, Mirror, Miss }

pub data Beam { position: Vector, frame: Frame }

pub type Hit {
  pub readonly mirror: Mirror,
  pub readonly arriving: Beam,  // The beam where it set out for this mirror.
  pub readonly contact: Contact,
  pub readonly leaving: Beam,
}
  // The beam leaves from the point of contact, reflected in the normal there.
  claim identical(@leaving.position, @contact.point)
  claim frame.is_reflection(@leaving.frame, @arriving.frame, @contact.normal)

// The normal at a hit, in terms of the leaving frame.
pub data Incidence {
  cosine: F64,      // That of the angle of incidence.
  lean: Vec2<F64>,  // By up and right. It's tangential, and its length is that angle's sine.
}

pub fn Hit.incidence(self) -> Incidence {
  (normal, carried) = (@contact.normal, @leaving.frame)
  Incidence {
    cosine: normal.dot(carried.forward),
    lean: vec2(normal.dot(carried.up), normal.dot(carried.right)),
  }
}

// The index counts from 1.
pub data Stop { index: Int, reason: Miss }

pub type Trace {
  pub readonly entering: Beam,
  pub readonly hits: List<Hit>,
  pub readonly leaving: Beam,  // The beam after the last mirror that it hit.
  pub readonly stop: Stop?,
}
  claim (@leaving.frame.is_right_handed() != @entering.frame.is_right_handed())
    == (@hits.size % 2 == 1)

pub fn Trace.is_mirrored(self) -> Bool {
  claim result == (@hits.size % 2 == 1)

  @leaving.frame.is_right_handed() != @entering.frame.is_right_handed()
}

pub fn follow(entering: Beam, mirrors: [Mirror]) -> Trace {
  // Each hit is on the next mirror in the list, by the beam that left the one before.
  claim result.hits.size <= mirrors.size
  claim every i, hit in result.hits {
    identical(hit_on(mirrors[i], beam_after(entering, result.hits, i)), some(hit))
  }

  claim every i, hit in result.hits {
    identical(hit.mirror, mirrors[i])
      and identical(hit.arriving, beam_after(entering, result.hits, i))
  }

  claim identical(result.entering, entering)
  claim identical(result.leaving, beam_after(entering, result.hits, result.hits.size))

  // The trace only ends early at a mirror that's missed, and then it names that mirror.
  claim (result.stop is none) == (result.hits.size == mirrors.size)
  claim if result.stop is some(stop) {
    stop.index == result.hits.size + 1 and hit_on(mirrors[stop.index - 1], result.leaving) is none
  }

  var hits = List<Hit>(), beam = entering
  for at, mirror in mirrors {
    invariant hits.size == at and identical(beam, beam_after(entering, hits, at))
    invariant (beam.frame.is_right_handed() != entering.frame.is_right_handed()) == (at % 2 == 1)

    hit = hit_on(mirror, beam) else {
      stop = Stop { index: at + 1, reason: mirror.why_missed(beam.position, beam.frame.forward) }
      return Trace { entering, hits, leaving: beam, stop }
    }

    hits.push(hit)
    beam = hit.leaving
  }

  Trace { entering, hits, leaving: beam, stop: none }
}

fn hit_on(mirror: Mirror, arriving: Beam) -> Hit? {
  claim (result is none) == (mirror.meet(arriving.position, arriving.frame.forward) is none)
  claim if result is some(hit) {
    hit.leaving.frame.is_right_handed() != arriving.frame.is_right_handed()
  }

  // With the claims on Hit, this says where the beam leaves from, and which way.
  claim if result is some(hit) {
    identical(hit.mirror, mirror)
      and identical(hit.arriving, arriving)
      and identical(some(hit.contact), mirror.meet(arriving.position, arriving.frame.forward))
  }

  contact = try mirror.meet(arriving.position, arriving.frame.forward)
  leaving = Beam { position: contact.point, frame: arriving.frame.reflected(contact.normal) }
  Hit { mirror, arriving, contact, leaving }
}

spec fn beam_after(entering: Beam, hits: [Hit], count: Int) -> Beam {
  if 1 <= count <= hits.size { hits[count - 1].leaving } else { entering }
}
