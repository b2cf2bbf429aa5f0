import shading { vec2 }
import ./bench { straight_pipe, upright_pipe }
import ./places { kitchen }
import ./puzzle { Puzzle }

const deep_pipe = straight_pipe(3, vec2(-5, 50), vec2(100, 50))
const shallow_pipe = upright_pipe(1, 20)

const hidden = [
  deep_pipe,
  shallow_pipe,
  Thing.centered(:phone, 2, vec2(50, 20)),
  Thing.centered(:hollow, 4, vec2(70, 20)),
  Thing.centered(:cover, 1, vec2(85, 35)),
]

fn marked(marks: [(Kind, F32, F32)]) -> Guesses {
  var guesses = Guesses(:kitchen)
  for (kind, x, y) in marks { guesses.toggle_mark(kind, vec2(x, y)) }
  guesses
}

fn score_of_marks(marks: [(Kind, F32, F32)]) -> Int { marked(marks).score(hidden) }

test score_of_marks {
  []                                    => 0
  [(:phone, 50, 20), (:hollow, 70, 20)] => 60
  [(:hollow, 50, 20), (:phone, 85, 35)] => 0
  [(:pipe, 23.6, 10), (:pipe, 80, 50)]  => 40
  [(:pipe, 23.8, 10)]                   => 0
  [(:pipe, 60, 50), (:pipe, 80, 50)]    => 30
  [(:pipe, 20, 50)]                     => 10
  [(:pipe, 20, 10), (:pipe, 23.5, 50)]  => 40
  [(:pipe, 23.5, 52)]                   => 30
}

fn score_of_calls(first: Depth?, second: Depth?) -> Int {
  var guesses = marked([(:pipe, 60, 50), (:pipe, 80, 50)])
  guesses.call(1, second)
  guesses.call(0, first)
  guesses.score(hidden)
}

test score_of_calls {
  3, none => 60
  3, 1    => 60
  2, 3    => 15
  4, none => 15
  none, 3 => 30
  none, 1 => 30
}

test "a call can be changed or cleared, and a mark that's moved loses it" {
  var guesses = marked([(:pipe, 60, 50), (:phone, 50, 20), (:pipe, 20, 10)])
  for (index, call) in [(0, Depth(3)), (1, 4), (2, 1), (1, 2)] { guesses.call(index, call) }
  expect guesses.score(hidden) == 60 + 40 + 20
  guesses.call(1, none)
  guesses.toggle_mark(:pipe, vec2(80, 50))
  expect guesses.marks.map(mark => mark.call else 0) == [0, 1, 0]
  expect [0, 1, 2].map(index => guesses.number_of(index)) == [1, 1, 2]
  expect guesses.score(hidden) == 20 + 20 + 30
}

test "in the kitchen, the second mark on a pipe scores once the first is taken away" {
  set_time_limit(120s)
  things = Puzzle(1, :kitchen).things
  var guesses = Guesses(:kitchen)
  for at in [kitchen.low_on_pipe, kitchen.high_on_pipe] { guesses.toggle_mark(:pipe, at) }
  guesses.call(1, 1)
  guesses.call(0, 2)
  expect guesses.score(things) == 5
  guesses.toggle_mark(:pipe, kitchen.low_on_pipe)
  expect guesses.score(things) == 20
}

fn score_of_hole(x: F32, y: F32) -> Int {
  var guesses = Guesses(:kitchen)
  guesses.drill(vec2(x, y))
  guesses.score(hidden)
}

test score_of_hole {
  50, 26   => 100
  54, 20   => 100
  54.2, 20 => 0
  20, 50   => -50
  70, 20   => 0
  85, 35   => 0
}

fn stopped_at(stop: Depth, x: F32, y: F32) -> (Outcome, Int) {
  var guesses = Guesses(:kitchen)
  guesses.set_stop(stop)
  guesses.drill(vec2(x, y))
  (guesses.outcome(hidden), guesses.score(hidden))
}

test stopped_at {
  1, 50, 20 => (:plaster, 0)
  2, 50, 20 => (:unscratched_phone, 200)
  3, 50, 20 => (:cracked_phone, 50)
  4, 50, 20 => (:cracked_phone, 50)
  2, 60, 50 => (:plaster, 0)
  3, 60, 50 => (:pipe, -50)
  4, 60, 50 => (:pipe, -50)
  1, 20, 50 => (:pipe, -50)
  3, 70, 20 => (:plaster, 0)
  4, 70, 20 => (:hollow, 0)
  1, 85, 35 => (:cover, 0)
  4, 5, 5   => (:plaster, 0)
}

test "in the bathroom, a stop spares the deep pipe but not the one that crosses in front of it" {
  set_time_limit(120s)
  things = Puzzle(1, :bathroom).things
  holes = [(Depth(2), F32(20)), (3, 20), (4, 20), (1, 36), (4, 36)].map(((stop, x)) => {
    var guesses = Guesses(:bathroom)
    guesses.set_stop(stop)
    guesses.drill(vec2(x, 24) + 0.5)
    (guesses.struck(things)?.depth else 0, guesses.score(things))
  })

  expect holes == [(0, 0), (3, -50), (3, -50), (1, -50), (1, -50)]
}

test "a second click takes a mark away, and one too many moves the oldest" {
  expect marked([(:pipe, 9, 9), (:pipe, 10, 9)]).marks == []
  moved = marked([(:phone, 5, 9), (:pipe, 10, 9), (:pipe, 20, 9), (:pipe, 30, 9)])
  expect moved.marks.map(mark => mark.at.x) == [5, 20, 30]
}

test "a click off the wall neither marks it nor uses up the hole" {
  var guesses = marked([(:pipe, -1, 9)])
  guesses.drill(vec2(50, 61))
  expect guesses == Guesses(:kitchen)
}

test "the drill meets the front one of two pipes, and then nothing can be changed" {
  var guesses = Guesses(:kitchen)
  guesses.drill(vec2(20, 50))
  guesses.drill(vec2(50, 20))
  guesses.toggle_mark(:phone, vec2(50, 20))
  guesses.set_stop(1)
  expect guesses.struck(hidden) == shallow_pipe and guesses.marks == [] and guesses.stop is none
}
