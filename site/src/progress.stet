// How far the player has got. It's saved in the browser.
import json { Json }
import ./rooms { Room }

// A save can hold anything, and a panic here would come back at each reload.
must only panic explicitly

pub data Job { house: Int, room: Room }

// `scores` has one for each room of this house that's been drilled. `best` is that of a whole
// house.
pub data Progress { house: Int = 1, scores: List<Int> = [], best: Int? = none }
pub Progress is Json

pub fn Progress.next_job(self) -> Job {
  claim 1 <= result.house <= 1_000_000

  room = Room.all.get(@scores.size) else return Job { house: @house + 1, room: :hallway }
  Job { house: @house, room }
}

// This is none for any house but the latest, since its scores aren't kept.
pub fn Progress.total_of(self, house: Int) -> Int? {
  claim (result is not none) == (house == @house)

  if house == @house { @scores.sum() } else { none }
}

// Only the next job counts, so a wall that's open in two tabs is scored once.
pub fn Progress.record(edit self, job: Job, score: Int) {
  claim if job == (old self).next_job() {
    @scores.last() == score and @scores.size == Int(job.room) + 1 and @house == job.house
  } else {
    identical(self, old self)
  }

  // The rooms before keep their scores, and a finished house counts toward the best.
  claim if job == (old self).next_job() {
    (job.room == :hallway or @scores == old @scores + [score])
      and (not job.room.is_last() or (@best is some(best) and best >= @scores.sum()))
  }

  // A bad house never costs the player their best.
  claim if old @best is some(was) { @best is some(now) and now >= was }

  if job != @next_job() { return }
  if job.house != @house { (@house, @scores) = (job.house, []) }
  @scores.push(score)
  total = @scores.sum()
  if job.room.is_last() { @best = max(@best else total, total) }
}
