// Takes the player from room to room, and keeps their score.
import storage
import worker
import ./camera
import ./play
import ./progress { Job, Progress }
import ./puzzle { Puzzle }

live saved = storage.slot("progress", Progress {}, from_text: Progress.from_save)
pub live progress = @saved.value
live next_job = @progress.next_job()

var started: Job? = none
pub live job = @started else @next_job
var prepared: (Job, Puzzle)? = none
pub live is_ready = @prepared is not none

// Checking a wall takes a second or so. It's done on another core, while the last one peels.
task prepare {
  restart on @next_job

  @prepared = none

  // A test's tab has no other core, so this lets its page finish loading first.
  await sleep(1ms)
  (house, room) = (@next_job.house, @next_job.room)
  puzzle = await worker.run(() => Puzzle(house, room)) else Puzzle(house, room)
  @prepared = (Job { house, room }, puzzle)
  if @started is none { move_on() }
}

// The score is saved as the drill starts, so reloading doesn't give a second try at an open wall.
task keep_score {
  run while play.peel is not none

  game = play.game else return
  (done, score) = (@job, game.guesses.score(game.revealed()))
  @saved.change(it => it.record(done, score))
}

task welcome {
  run while @started == Progress {}.next_job() and play.seconds > 2.5

  play.demonstrate()
}

pub fn move_on() {
  (next, puzzle) = @prepared.take() else return
  @started = next
  play.begin(puzzle)
  camera.reset()
}
