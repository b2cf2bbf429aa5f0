// The player's marks and their one hole, and what they earn.
import shading { Vec2 }
import ./clicks { is_within_a_click }
import ./grid { spot_under }
import ./rooms { Room }
import ./things { Depth, Kind, Thing }

// These are in cells: how far off a mark may be, and the drill's radius.
const mark_slack: F32 = 2
pub const bit_radius: F32 = 0.8

pub const points_per_layer = 10

// How a hole ends. A drill with a stop ends in plaster where one without would go on to the brick.
pub table Outcome   | points: Int {
  brick             | 0
  plaster           | 0
  pipe              | -50
  hollow            | 0
  cover             | 0
  phone             | 100
  unscratched_phone | 200
  cracked_phone     | 50
}

// `call` is how deep the player says that the thing is.
pub data Mark { kind: Kind, at: Vec2, call: Depth? = none }

// The marks are in order of age, and the oldest is first.
pub type Guesses {
  pub readonly room: Room,
  pub readonly marks: List<Mark> = [],
  pub readonly stop: Depth? = none,
  pub readonly hole: Vec2? = none,
}
  // Nobody can find things by covering the wall with marks.
  claim every kind: Kind { @marks.count(mark => mark.kind == kind) <= @room.count(kind) }
  claim every method { @room == old @room }
  // Nothing changes once the hole is drilled.
  claim every method {
    if old @hole is not none { identical(self, old self) }
  }

pub fn Guesses.new(room: Room) -> Guesses {
  claim result.marks.is_empty() and result.stop is none

  Guesses { room }
}

pub fn Guesses.used(self, kind: Kind) -> Int { @marks.count(mark => mark.kind == kind) }

// Takes away the mark of this kind that's here, or else makes one. If there are none left to make,
// the oldest is moved.
pub fn Guesses.toggle_mark(edit self, kind: Kind, at: Vec2) {
  claim identical(@hole, old @hole) and @stop == old @stop

  // A new or moved mark has no call, and the others keep theirs.
  claim every mark in @marks {
    identical(mark, Mark { kind, at, call: none }) or any was in old @marks { identical(was, mark) }
  }

  if @hole is not none or spot_under(at) is none { return }
  if @marks.find_where(mark => mark.kind == kind and is_within_a_click(mark.at, at)) is some(here) {
    _ = @marks.remove(here)
    return
  }

  if @used(kind) >= @room.count(kind) {
    oldest = @marks.find_where(mark => mark.kind == kind) else return
    _ = @marks.remove(oldest)
  }

  @marks.push(Mark { kind, at })
}

// A mark's number among those of its kind. The oldest is 1.
pub fn Guesses.number_of(self, index: Int) -> Int {
  @marks[..=index].count(mark => mark.kind == @marks[index].kind)
}

pub fn Guesses.call(edit self, index: Int, call: Depth?) {
  require 0 <= index < @marks.size
  claim identical(self, Guesses { ..old self, marks: @marks }) and @marks.size == old @marks.size

  // Only that call changes, so every mark keeps its age.
  claim every at, was in old @marks {
    identical(@marks[at], if at == index and @hole is none { Mark { ..was, call } } else { was })
  }

  if @hole is none { @marks[index].call = call }
}

pub fn Guesses.set_stop(edit self, stop: Depth?) {
  claim if old @hole is none { identical(self, Guesses { ..old self, stop }) }

  if @hole is none { @stop = stop }
}

pub fn Guesses.drill(edit self, at: Vec2) {
  claim if old @hole is none and spot_under(at) is not none {
    identical(self, Guesses { ..old self, hole: at })
  } else {
    identical(self, old self)
  }

  if @hole is none and spot_under(at) is not none { @hole = at }
}

// What the drill meets first. It's none before drilling, or if nothing is within the bit's reach.
pub fn Guesses.struck(self, things: [Thing]) -> Thing? {
  // The bit never strikes anything deeper than its stop.
  claim if result is some(thing) and @stop is some(stop) { thing.depth <= stop }

  // It does strike if it can, and then the front thing.
  claim (result is none) == (every thing in things { not @reaches(thing) })
  claim if result is some(front) {
    @reaches(front)
      and (any thing in things { identical(thing, front) })
      and (every thing in things { not @reaches(thing) or front.depth <= thing.depth })
  }

  hole = try @hole
  under = things.filter(thing => thing.distance(hole) <= bit_radius)
  front = try under.min_by(thing => thing.depth)
  if @stop is some(stop) and front.depth > stop { none } else { front }
}

spec fn Guesses.reaches(self, thing: Thing) -> Bool {
  @hole is some(hole) and thing.distance(hole) <= 0.8 and thing.depth <= (@stop else 4)
}

pub fn Guesses.outcome(self, things: [Thing]) -> Outcome {
  // A pipe that's beyond the stop never costs anything.
  claim if result.points < 0 {
    any thing in things { thing.kind == :pipe and @reaches(thing) }
  }

  // Only a stop at just the phone's depth earns the most.
  claim (result.points == 200)
    == (@struck(things) is some(front) and front.kind == :phone and @stop == front.depth)

  thing = @struck(things) else return if @stop is none { :brick } else { :plaster }
  match thing.kind {
    :pipe => :pipe
    :hollow => :hollow
    :cover => :cover
    :phone if @stop is none => :phone
    :phone if @stop == thing.depth => :unscratched_phone
    :phone => :cracked_phone
  }
}

// A mark counts for the nearest thing of its kind. If it's on two, that's the one in front.
pub fn Mark.points_to(self, things: [Thing]) -> Thing? {
  near = things.filter(thing => thing.kind == @kind and thing.distance(@at) <= mark_slack)
  on = near.filter(thing => thing.distance(@at) <= 0)
  if on.is_empty() {
    near.min_by(thing => thing.distance(@at))
  } else {
    on.min_by(thing => thing.depth)
  }
}

pub fn Guesses.marks_for(self, thing: Thing, things: [Thing]) -> List<Mark> {
  @marks.filter(mark => mark.points_to(things) == thing)
}

// A thing earns more the deeper it is, and only for the oldest mark that's on it.
pub fn Guesses.points_for(self, thing: Thing, things: [Thing]) -> Int {
  claim if every mark in @marks { mark.points_to(things) != thing } { result == 0 }
  claim if every mark in @marks { mark.call is none } {
    result == plain_points_for(thing, @marks, things)
  }

  // Covering a thing with calls is no help: a later mark's never counts.
  claim every index, mark in @marks {
    is_oldest = every earlier in 0..index { @marks[earlier].points_to(things) != thing }
    if thing.kind != :cover and mark.points_to(things) == thing and is_oldest {
      result
        == thing.depth
          * (if mark.call is none { 10 } else if mark.call == thing.depth { 20 } else { 5 })
    }
  }

  oldest = @marks.first_where(mark => mark.points_to(things) == thing) else return 0
  points = if thing.kind.is_target { thing.depth * points_per_layer } else { 0 }
  call = oldest.call else return points
  if call == thing.depth { points * 2 } else { points / 2 }
}

pub fn Guesses.score(self, things: [Thing]) -> Int {
  // With no calls and no stop, the score is as it was before there were any.
  claim if @stop is none and (every mark in @marks { mark.call is none }) {
    result
      == things.sum(thing => plain_points_for(thing, @marks, things))
        + plain_points_for_hole(@hole, things)
  }

  prove if @stop is none {
    @outcome(things).points == plain_points_for_hole(@hole, things)
  }

  things.sum(thing => @points_for(thing, things)) + @outcome(things).points
}

spec fn plain_points_for(thing: Thing, marks: [Mark], things: [Thing]) -> Int {
  is_marked = marks.any(mark => mark.points_to(things) == thing)
  if is_marked and thing.kind != :cover { thing.depth * 10 } else { 0 }
}

spec fn plain_points_for_hole(hole: Vec2?, things: [Thing]) -> Int {
  at = hole else return 0
  match things.filter(thing => thing.distance(at) <= 0.8).min_by(thing => thing.depth)?.kind {
    some(:phone) => 100
    some(:pipe) => -50
    else => 0
  }
}
