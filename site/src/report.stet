// How the survey went, once the plaster is off.
import icons { Icon }
import ./badges { Badge }
import ./guesses { Guesses, Mark, Outcome }
import ./house
import ./things { Thing, millimeters }

table verdict(outcome: Outcome) -> Str {
  :phone             => "You found the phone."
  :unscratched_phone => "You found the phone, without a scratch."
  :cracked_phone     => "You drilled through the phone."
  :pipe              => "You burst a pipe."
  :hollow            => "You found only moths."
  :cover             => "You blunted the bit on steel."
  :plaster           => "You stopped in plain plaster."
  :brick             => "You hit nothing but brick."
}

pub view Report(guesses: Guesses, things: List<Thing>) {
  outcome = guesses.outcome(things)

  <section aria-label="Report">
    <p class="line verdict" role="status">
      <span>{verdict(outcome)}</span>
      <Points points={outcome.points} zero=""/>
    </p>
    <small class="stop">
      if guesses.stop is some(stop) {
        "The stop was at {millimeters(stop)}."
      } else {
        "The drill had no stop."
      }
    </small>
    for index, thing in things key index {
      if not thing.kind.is_target { continue }
      <p class="line finding">
        <Badge kind={thing.kind}/>
        <span>
          "{thing.kind.label}, {millimeters(thing.depth)} deep"
          <CallResults marks={guesses.marks_for(thing, things)} thing={thing}/>
        </span>
        <Points points={guesses.points_for(thing, things)} zero="not marked"/>
      </p>
    }
    for index, mark in guesses.marks key index {
      if mark.call is some(call) and mark.points_to(things) is none {
        <p class="line stray">
          <Badge kind={mark.kind}/>
          <span>"No {mark.kind.name} at this mark"<small>"Called {millimeters(call)}"</small></span>
        </p>
      }
    }
    <Totals score={guesses.score(things)}/>
    <button class="primary" disabled={not house.is_ready} on.click={house.move_on()}>
      if house.job.room.is_last() { "Next house" } else { "Next room" }
      <Icon name={icons.arrow_right}/>
    </button>
  </section>
}

view CallResults(marks: List<Mark>, thing: Thing) {
  for age, mark in marks key age {
    call = mark.call else continue
    effect = if age > 0 {
      "a later mark"
    } else if call == thing.depth {
      "doubled"
    } else {
      "halved"
    }
    <small>"Called {millimeters(call)}: {effect}"</small>
  }
}

fn figure(points: Int) -> Text {
  if points < 0 { "−{-points}" } else { "{points}" }
}

view Points(points: Int, zero: Str) {
  <b class.success={points > 0} class.danger={points < 0} class.muted={points == 0}>
    if points > 0 { "+{points}" } else if points < 0 { {figure(points)} } else { {zero} }
  </b>
}

view Totals(score: Int) {
  <dl>
    <div><dt>"This room"</dt><dd>{figure(score)}</dd></div>
    if house.progress.total_of(house.job.house) is some(total) {
      <div><dt>"This house"</dt><dd>{figure(total)}</dd></div>
    }
    if house.progress.best is some(best) { <div><dt>"Best house"</dt><dd>{figure(best)}</dd></div> }
  </dl>
}
