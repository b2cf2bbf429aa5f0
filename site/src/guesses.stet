// The player's marks and their one hole, and what they earn.
import shading { Vec2 }
import ./grid { spot_under }
import ./rooms { Room }
import ./things { Depth, Kind, Thing }

// These are in cells: how far off a mark may be, how near a click takes one away, and the drill's
// radius.
const mark_slack: F32 = 2
const mark_radius: F32 = 2.5
pub const bit_radius: F32 = 0.8

pub const points_per_layer = 10

// How a hole ends. A drill with a stop ends in plaster where one without would go on to the brick.
pub table Outcome   | points: Int {
  brick             | 0
  plaster           | 0
  pipe              | -50
  hollow            | 0
  cover             | 0
  phone             | 100
  unscratched_phone | 200
  cracked_phone     | 50
}

pub data Mark { kind: Kind, at: Vec2 }

pub type Guesses {
  pub readonly room: Room,
  pub readonly marks: List<Mark> = [],
  pub readonly stop: Depth? = none,
  pub readonly hole: Vec2? = none,
}
  // Nobody can find things by covering the wall with marks.
  claim every kind: Kind { @marks.count(mark => mark.kind == kind) <= @room.count(kind) }
  claim every method { @room == old @room }
  // Nothing changes once the hole is drilled.
  claim every method {
    if old @hole is not none { identical(self, old self) }
  }

pub fn Guesses.new(room: Room) -> Guesses {
  claim result.marks.is_empty() and result.stop is none

  Guesses { room }
}

pub fn Guesses.used(self, kind: Kind) -> Int { @marks.count(mark => mark.kind == kind) }

// Takes away the mark of this kind that's here, or else makes one. If there are none left to make,
// the oldest is moved.
pub fn Guesses.toggle_mark(edit self, kind: Kind, at: Vec2) {
  claim identical(@hole, old @hole)

  if @hole is not none or spot_under(at) is none { return }
  if @marks.find_where(mark => mark.kind == kind and (mark.at - at).length() < mark_radius)
      is some(here) {
    _ = @marks.remove(here)
    return
  }

  if @used(kind) >= @room.count(kind) {
    oldest = @marks.find_where(mark => mark.kind == kind) else return
    _ = @marks.remove(oldest)
  }

  @marks.push(Mark { kind, at })
}

pub fn Guesses.set_stop(edit self, stop: Depth?) {
  claim if old @hole is none { identical(self, Guesses { ..old self, stop }) }

  if @hole is none { @stop = stop }
}

pub fn Guesses.drill(edit self, at: Vec2) {
  claim if old @hole is none and spot_under(at) is not none {
    identical(self, Guesses { ..old self, hole: at })
  } else {
    identical(self, old self)
  }

  if @hole is none and spot_under(at) is not none { @hole = at }
}

// What the drill meets first. It's none before drilling, or if nothing is within the bit's reach.
pub fn Guesses.struck(self, things: [Thing]) -> Thing? {
  // The bit never strikes anything deeper than its stop.
  claim if result is some(thing) and @stop is some(stop) { thing.depth <= stop }

  // It does strike if it can, and then the front thing.
  claim (result is none) == (every thing in things { not @reaches(thing) })
  claim if result is some(front) {
    @reaches(front)
      and (any thing in things { identical(thing, front) })
      and (every thing in things { not @reaches(thing) or front.depth <= thing.depth })
  }

  hole = try @hole
  under = things.filter(thing => thing.distance(hole) <= bit_radius)
  front = try under.min_by(thing => thing.depth)
  if @stop is some(stop) and front.depth > stop { none } else { front }
}

spec fn Guesses.reaches(self, thing: Thing) -> Bool {
  @hole is some(hole) and thing.distance(hole) <= 0.8 and thing.depth <= (@stop else 4)
}

pub fn Guesses.outcome(self, things: [Thing]) -> Outcome {
  // A pipe that's beyond the stop never costs anything.
  claim if result.points < 0 {
    any thing in things { thing.kind == :pipe and @reaches(thing) }
  }

  thing = @struck(things) else return if @stop is none { :brick } else { :plaster }
  match thing.kind {
    :pipe => :pipe
    :hollow => :hollow
    :cover => :cover
    :phone if @stop is none => :phone
    :phone if @stop == thing.depth => :unscratched_phone
    :phone => :cracked_phone
  }
}

// A mark counts for the nearest thing of its kind. If it's on two, that's the one in front.
pub fn Mark.points_to(self, things: [Thing]) -> Thing? {
  near = things.filter(thing => thing.kind == @kind and thing.distance(@at) <= mark_slack)
  on = near.filter(thing => thing.distance(@at) <= 0)
  if on.is_empty() {
    near.min_by(thing => thing.distance(@at))
  } else {
    on.min_by(thing => thing.depth)
  }
}

// A thing earns more the deeper it is, and only once, however many marks are on it.
pub fn Guesses.points_for(self, thing: Thing, things: [Thing]) -> Int {
  is_marked = @marks.any(mark => mark.points_to(things) == thing)
  if is_marked and thing.kind.is_target { thing.depth * points_per_layer } else { 0 }
}

pub fn Guesses.score(self, things: [Thing]) -> Int {
  things.sum(thing => @points_for(thing, things)) + @outcome(things).points
}
