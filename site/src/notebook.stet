// The surveyor's notebook, beside the wall: the job, and the tools for it.
import icons { Icon }
import ./badges { Badge }
import ./game { Tool }
import ./gap_chart { GapChart }
import ./guesses { Guesses }
import ./help { Help }
import ./house
import ./play
import ./report { Report }
import ./rooms { Room, story }
import ./things { Depth, Kind, depths, layer_millimeters, millimeters }

table how_it_shows(kind: Kind) -> Str {
  :pipe   => "A long line, cool at first"
  :hollow => "A patch, warm at first"
  :phone  => "A small oblong, cool at first"
  :cover  => "Round, cool at first"
}

pub view Notebook() {
  live room = house.job.room
  live things = play.game?.revealed() else []
  live guesses = play.game?.guesses else Guesses(@room)

  <aside>
    <header>
      <h1>"Something in the Wall"</h1>
      <h2>"The {@room.name}"</h2>
      <small class="job">"House {house.job.house}, room {Int(@room) + 1} of {Room.all.size}"</small>
      <p>{story(@room)}</p>
    </header>
    if play.is_uncovered {
      <Report guesses={@guesses} things={@things}/>
    } else if play.peel is not none {
      <p role="status" class="muted">"Stand back…"</p>
    } else {
      <Tools room={@room} guesses={@guesses}/>
    }
    if play.peel is not none and not play.pins.lettered.is_empty() {
      <section><h3>"What the pins read"</h3><GapChart/></section>
    }
    <Help/>
  </aside>
}

view Tools(room: Room, guesses: Guesses) {
  <section>
    <h3>"Warm the wall"</h3>
    <div class="pair">
      <ToolButton tool={:lamp} label="Lamp" disabled={play.is_cooling}>
        <Icon name={icons.sun}/>"Lamp"
      </ToolButton>
      <button disabled={play.is_cooling} on.click={play.sweep()}>
        <Icon name={icons.move_right}/>"Even sweep"
      </button>
    </div>
    <button disabled={not play.can_cool} on.click={play.start_cooling()}>
      <Icon name={icons.snowflake}/>"Cool the wall"
    </button>
  </section>
  <section>
    <h3>"Mark what you see"</h3>
    for kind in Kind.all {
      if kind.is_target {
        <ToolButton tool={:marker(kind)} label="Mark a {kind.name}">
          <Entry kind={kind} count="{guesses.used(kind)} of {room.count(kind)}"/>
        </ToolButton>
      } else if room.count(kind) > 0 {
        <p class="decoy"><Entry kind={kind} count="{room.count(kind)} to ignore"/></p>
      }
    }
    <small>
      "Shallow things can turn over from about 13 seconds. Rewind to tell which is which."
    </small>
  </section>
  <section>
    <h3>"Read how deep it lies"</h3>
    <div class="pair">
      <ToolButton tool={:plaster_pin} label="Pin plaster">
        <Icon name={icons.pin}/>"Pin plaster"
      </ToolButton>
      <ToolButton tool={:spot_pin} label="Pin a spot">
        <Icon name={icons.map_pin}/>"Pin a spot"
      </ToolButton>
    </div>
    if not play.pins.lettered.is_empty() {
      <GapChart/>
    } else if play.pins.plaster is not none {
      <small>"Pin a spot, to chart its gap from the plaster."</small>
    }
  </section>
  if not guesses.marks.is_empty() { <CallChoices guesses={guesses}/> }
  <section>
    <h3>"Drill once, for the phone"</h3>
    <DepthChoice label="Stop" chosen={guesses.stop} on.choose={play.set_stop(value)}>
      "Stop"
    </DepthChoice>
    <ToolButton tool={:drill} label="Drill"><Icon name={icons.drill}/>"Drill"</ToolButton>
  </section>
}

view CallChoices(guesses: Guesses) {
  <section>
    <h3>"Call each mark's depth"</h3>
    for index, mark in guesses.marks key index {
      number = if guesses.room.count(mark.kind) > 1 { " {guesses.number_of(index)}" } else { "" }
      <DepthChoice
        label="Call {mark.kind.name}{number}"
        chosen={mark.call}
        on.choose={play.call(index, value)}
      >
        <Badge kind={mark.kind}/>{number}
      </DepthChoice>
    }
    <small>"A right call doubles the points, and a wrong one halves them."</small>
  </section>
}

view Entry(kind: Kind, count: Str) {
  <Badge kind={kind}/>
  <span class="entry">{kind.label}<small>{how_it_shows(kind)}</small></span>
  <small class="count">{count}</small>
}

view ToolButton(tool: Tool, label: Str, children: view(), ...button) {
  <button aria-label={label} aria-pressed={play.tool == tool} on.click={play.pick_up(tool)} ...>
    children()
  </button>
}

view DepthChoice(label: Str, chosen: Depth?, children: view(), on.choose: Depth?) {
  <div class="choice" role="group" aria-label={label}>
    <span>children()</span>
    <div class="segmented">
      <button aria-label="{label}: none" aria-pressed={chosen is none} on.click={on.choose(none)}>
        "None"
      </button>
      for depth in depths {
        <button
          aria-label="{label}: {millimeters(depth)}"
          aria-pressed={chosen == depth}
          on.click={on.choose(depth)}
        >
          "{depth * layer_millimeters}"
        </button>
      }
    </div>
    <small>"mm"</small>
  </div>
}
