// How the survey went, once the plaster is off.
import icons { Icon }
import ./badges { Badge }
import ./guesses { Guesses }
import ./house
import ./things { Kind, Thing, layer_millimeters }

table verdict(struck: Kind?) -> Str {
  some(:phone)  => "You found the phone."
  some(:pipe)   => "You burst a pipe."
  some(:hollow) => "You found only moths."
  some(:cover)  => "You blunted the bit on steel."
  none          => "You hit nothing but brick."
}

pub view Report(guesses: Guesses, things: List<Thing>) {
  <section aria-label="Report">
    <p class="line verdict" role="status">
      <span>{verdict(guesses.struck(things)?.kind)}</span>
      <Points points={guesses.points_for_hole(things)} zero=""/>
    </p>
    for index, thing in things key index {
      if not thing.kind.is_target { continue }
      <p class="line finding">
        <Badge kind={thing.kind}/>
        <span>"{thing.kind.label}, {thing.depth * layer_millimeters} mm deep"</span>
        <Points points={guesses.points_for(thing, things)} zero="not marked"/>
      </p>
    }
    <Totals score={guesses.score(things)}/>
    <button class="primary" disabled={not house.is_ready} on.click={house.move_on()}>
      if house.job.room.is_last() { "Next house" } else { "Next room" }
      <Icon name={icons.arrow_right}/>
    </button>
  </section>
}

fn figure(points: Int) -> Text {
  if points < 0 { "−{-points}" } else { "{points}" }
}

view Points(points: Int, zero: Str) {
  <b class.success={points > 0} class.danger={points < 0} class.muted={points == 0}>
    if points > 0 { "+{points}" } else if points < 0 { {figure(points)} } else { {zero} }
  </b>
}

view Totals(score: Int) {
  <dl>
    <div><dt>"This room"</dt><dd>{figure(score)}</dd></div>
    if house.progress.total_of(house.job.house) is some(total) {
      <div><dt>"This house"</dt><dd>{figure(total)}</dd></div>
    }
    if house.progress.best is some(best) { <div><dt>"Best house"</dt><dd>{figure(best)}</dd></div> }
  </dl>
}
