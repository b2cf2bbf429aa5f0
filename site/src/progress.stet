// How far the player has got. It's saved in the browser.
import json { Json }
import ./rooms { Room }

// A save can hold anything, and a panic here would come back at each reload.
must only panic explicitly

const last_house = 1_000_000
const most_points = 1_000_000

pub type Score = Int where -most_points <= it <= most_points

pub data Job { house: Int, room: Room }

// `scores` has one for each room of this house that's been drilled. `best` is that of a whole
// house.
pub data Progress { house: Int = 1, scores: List<Int> = [], best: Int? = none }
pub Progress is Json

fn Progress.is_sound(self) -> Bool {
  1 <= @house <= last_house
    and @scores.size <= Room.all.size
    and @scores.all(score => Score.of(score) is not none)
    and Score.of(@best else 0) is not none
}

// A save that's beyond the limits is like one that can't be read at all.
pub fn Progress.from_save(text: Str) -> Progress? {
  claim if result is some(progress) { progress.is_sound() }

  progress = try json.try_decode<Progress>(text)
  if progress.is_sound() { progress } else { none }
}

pub fn Progress.next_job(self) -> Job {
  require @is_sound()
  claim 1 <= result.house <= 1_000_000

  if Room.all.get(@scores.size) is some(room) { return Job { house: @house, room } }
  Job { house: if @house == last_house { 1 } else { @house + 1 }, room: :hallway }
}

// This is none for any house but the latest, since its scores aren't kept.
pub fn Progress.total_of(self, house: Int) -> Int? {
  require @is_sound()
  claim (result is not none) == (house == @house)

  if house == @house { @scores.sum() } else { none }
}

// Only the next job counts, so a wall that's open in two tabs is scored once.
pub fn Progress.record(edit self, job: Job, score: Score) {
  require @is_sound()

  // Play never makes a save that the next load would set aside.
  claim @is_sound()

  claim if job == (old self).next_job() {
    @scores.last() == score and @scores.size == Int(job.room) + 1 and @house == job.house
  } else {
    identical(self, old self)
  }

  // The rooms before keep their scores, and a finished house counts toward the best.
  claim if job == (old self).next_job() {
    (job.room == :hallway or @scores == old @scores + [score])
      and (not job.room.is_last()
        or (@best is some(best) and best >= min(@scores.sum(), 1_000_000)))
  }

  // A bad house never costs the player their best.
  claim if old @best is some(was) { @best is some(now) and now >= was }

  if job != @next_job() { return }
  if job.house != @house { (@house, @scores) = (job.house, []) }
  @scores.push(score)

  // Scores that were written by hand can add up to a best that's more than a save may hold.
  total = @scores.sum().clamp(-most_points, most_points)
  if job.room.is_last() { @best = max(@best else total, total) }
}
