import ./bench { upright_pipe }
import ./grid { layers, spot_at }
import ./heat { whole }
import ./wall { ticks_per_second }

fn core_sample(wall: Wall, column: Int, row: Int) -> List<Material> {
  List.filled_by(layers, layer => wall.materials[cell_at(spot_at(column, row), layer)])
}

test "a thing is set into the wall at its depth, and turned by its angle" {
  wall = wall_with([Thing.centered(:phone, 2, vec2(44, 27), angle: 1.57)])
  expect core_sample(wall, 49, 27)
    == [:plaster, :plaster, :battery, :battery, :plaster, :brick, :brick]
  expect core_sample(wall, 44, 32)[3..] == [:plaster, :plaster, :brick, :brick]
  expect core_sample(wall, 44, 36)[3..] == [:plaster, :plaster, :mortar, :mortar]
}

// How much a thing changes the plaster over it and six cells to its side, when that's at its most.
data Peak { tick: Int = 0, over: Int = 0, beside: Int = 0 }

fn peak_of(thing: Thing) -> Peak {
  var wall = wall_with([thing]), peak = Peak {}
  for spot in 0..spot_count { wall.warm(spot, whole) }
  for tick in 0..14 * ticks_per_second {
    wall.tick()
    surface = wall.surface()
    bare = surface[spot_at(12, 27)]
    over = surface[spot_at(48, 27)] - bare
    if over.abs() > peak.over.abs() {
      peak = Peak { tick, over, beside: surface[spot_at(54, 27)] - bare }
    }
  }

  peak
}

test "at first a hollow keeps the plaster warm, and metal drains it" {
  expect peak_of(Thing.centered(:hollow, 1, vec2(48, 27))).over > 3000
  expect peak_of(Thing.centered(:phone, 1, vec2(48, 27))).over < -3000
  expect peak_of(Thing.centered(:cover, 1, vec2(48, 27))).over < -3000
  expect peak_of(upright_pipe(1, 48)).over < -3000
}

test "a deeper thing shows later, fainter and blurrier" {
  kind = Kind.all[each(0..Kind.all.size)]
  peaks = match kind {
    :pipe => [1, 2, 3, 4].map(depth => peak_of(upright_pipe(depth, 48)))
    else => [1, 2, 3, 4].map(depth => peak_of(Thing.centered(kind, depth, vec2(48, 27))))
  }

  for deeper in 1..4 {
    (near, far) = (peaks[deeper - 1], peaks[deeper])
    expect far.tick > near.tick
    expect far.over.abs() < near.over.abs()
    expect F64(far.beside) / F64(far.over) > F64(near.beside) / F64(near.over)
  }
}
