// What the player puts over the picture. It's kept out of the canvas, so that the thermal view has
// only temperatures in it.
import shading { Vec2 }
import ./badges { BadgeShape }
import ./camera
import ./framing { always_seen }
import ./guesses { bit_radius }
import ./lamp { hand_reach }
import ./play
import ./scale { celsius }
import ./things { millimeters }

live things = play.game?.revealed() else []

pub view Overlay() {
  live marks = play.game?.guesses.marks else []

  (corner, size) = (always_seen.top_left, always_seen.size)

  <svg viewBox="{corner.x} {corner.y} {size.x} {size.y}" aria-hidden="true">
    for index, mark in @marks key index {
      <g class="mark {mark.kind.name}" transform="translate({mark.at.x} {mark.at.y}) scale(0.19)">
        <BadgeShape kind={mark.kind}/>
        if play.is_uncovered and mark.points_to(@things) is none {
          <path class="wrong" d="M-10-10l20 20m0-20l-20 20"/>
        }
      </g>
    }
    if play.is_uncovered and not camera.is_up { <Depths/> }
    if camera.is_up and play.game?.lamp.place() is some(at) {
      <circle cx={at.x} cy={at.y} r={hand_reach}/>
    }
    if play.pointer is some(at) and camera.reading is some(warmth) {
      <Probe at={at} warmth={warmth}/>
    }
  </svg>
}

// A label goes below its thing's middle, where it won't cover the thing or a mark on it.
view Depths() {
  for index, thing in @things key index {
    below: F32 = if thing.kind == :pipe { 4.2 } else { 7.8 }
    <text class="depth" x={thing.middle().x} y={thing.middle().y + below}>
      {millimeters(thing.depth)}
    </text>
  }
}

view Probe(at: Vec2, warmth: Int) {
  <g class="probe" transform="translate({at.x} {at.y})">
    <circle class="aim" r={bit_radius}/>
    if camera.is_up and camera.is_close { <circle r={camera.close_reach} stroke-dasharray="0.8"/> }
    if camera.is_up { <text y="-3.2">{celsius(warmth)}</text> }
  </g>
}
