// The player's marks and their one hole, and what they earn.
import shading { Vec2 }
import ./grid { spot_under }
import ./rooms { Room }
import ./things { Kind, Thing }

// These are in cells: how far off a mark may be, how near a click takes one away, and the drill's
// radius.
const mark_slack: F32 = 2
const mark_radius: F32 = 2.5
pub const bit_radius: F32 = 0.8

pub const points_per_layer = 10
pub const phone_points = 100
pub const burst_pipe_points = -50

pub data Mark { kind: Kind, at: Vec2 }

pub type Guesses {
  pub readonly room: Room,
  pub readonly marks: List<Mark> = [],
  pub readonly hole: Vec2? = none,
}
  // Nobody can find things by covering the wall with marks.
  claim every kind: Kind { @marks.count(mark => mark.kind == kind) <= @room.count(kind) }
  claim every method { @room == old @room }
  // Nothing changes once the hole is drilled.
  claim every method {
    if old @hole is not none { identical(self, old self) }
  }

pub fn Guesses.new(room: Room) -> Guesses { Guesses { room } }

pub fn Guesses.used(self, kind: Kind) -> Int { @marks.count(mark => mark.kind == kind) }

// Takes away the mark of this kind that's here, or else makes one. If there are none left to make,
// the oldest is moved.
pub fn Guesses.toggle_mark(edit self, kind: Kind, at: Vec2) {
  claim identical(@hole, old @hole)

  if @hole is not none or spot_under(at) is none { return }
  if @marks.find_where(mark => mark.kind == kind and (mark.at - at).length() < mark_radius)
      is some(here) {
    _ = @marks.remove(here)
    return
  }

  if @used(kind) >= @room.count(kind) {
    oldest = @marks.find_where(mark => mark.kind == kind) else return
    _ = @marks.remove(oldest)
  }

  @marks.push(Mark { kind, at })
}

pub fn Guesses.drill(edit self, at: Vec2) {
  claim if old @hole is none and spot_under(at) is not none {
    identical(self, Guesses { ..old self, hole: at })
  } else {
    identical(self, old self)
  }

  if @hole is none and spot_under(at) is not none { @hole = at }
}

// What the drill meets first. It's none before drilling, or if there's only brick.
pub fn Guesses.struck(self, things: [Thing]) -> Thing? {
  hole = try @hole
  things.filter(thing => thing.distance(hole) <= bit_radius).min_by(thing => thing.depth)
}

// A mark counts for the nearest thing of its kind. If it's on two, that's the one in front.
pub fn Mark.points_to(self, things: [Thing]) -> Thing? {
  near = things.filter(thing => thing.kind == @kind and thing.distance(@at) <= mark_slack)
  on = near.filter(thing => thing.distance(@at) <= 0)
  if on.is_empty() {
    near.min_by(thing => thing.distance(@at))
  } else {
    on.min_by(thing => thing.depth)
  }
}

// A thing earns more the deeper it is, and only once, however many marks are on it.
pub fn Guesses.points_for(self, thing: Thing, things: [Thing]) -> Int {
  is_marked = @marks.any(mark => mark.points_to(things) == thing)
  if is_marked and thing.kind.is_target { thing.depth * points_per_layer } else { 0 }
}

pub fn Guesses.points_for_hole(self, things: [Thing]) -> Int {
  match @struck(things)?.kind {
    some(:phone) => phone_points
    some(:pipe) => burst_pipe_points
    else => 0
  }
}

pub fn Guesses.score(self, things: [Thing]) -> Int {
  things.sum(thing => @points_for(thing, things)) + @points_for_hole(things)
}
