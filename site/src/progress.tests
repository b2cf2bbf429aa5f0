test "rooms come in order, each is scored once, and the best house is kept" {
  var progress = Progress {}
  for score in [30, -50] {
    for room in Room.all {
      job = progress.next_job()
      expect job.room == room
      progress.record(job, score)
      progress.record(job, 999)
    }
  }

  expect progress == Progress { house: 2, scores: List.filled(6, -50), best: 180 }
  expect progress.next_job() == Job { house: 3, room: :hallway }
}

// What a save may hold, whoever wrote it.
data Save { house: Int, scores: List<Int>, best: Int? }
Save is Json

fn is_small(points: Int) -> Bool { -1_000_000 <= points <= 1_000_000 }

fn expect_safe(save: Save) {
  is_sound = 1 <= save.house <= 1_000_000
    and save.scores.size <= 6
    and save.scores.all(is_small)
    and is_small(save.best else 0)
  found = Progress.from_save(json.encode(save))
  expect (found is not none) == is_sound

  var progress = found else return
  expect json.encode(progress) == json.encode(save)
  for score in [100, -50, 0, 330, 100, -50, 20] {
    progress.record(progress.next_job(), score)
    expect progress.scores.last() == score
    expect Progress.from_save(json.encode(progress)) == progress
  }
}

test "a save is read just if it's within the limits, and play keeps it within them" {
  (least, most) = (Int.min_value(), Int.max_value())
  for house in [least, -3, 0, 1, 999_999, 1_000_000, 1_000_001, most] {
    for score in [least, -1_000_001, -1_000_000, 10, 1_000_000, 1_000_001, most] {
      for best in [some(-1_000_001), -1_000_000, none, 1_000_000, 1_000_001] {
        for rooms in 0..=7 {
          expect_safe(Save { house, scores: List.filled(rooms, score), best })
        }
      }
    }
  }
}

test "any save is either set aside or can be played on" (save: Save) { expect_safe(save) }
