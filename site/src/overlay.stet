// What the player puts over the picture. It's kept out of the canvas, so that the thermal view has
// only temperatures in it.
import shading { Vec2 }
import ./badges { BadgeShape, badge_radius, color_of }
import ./camera
import ./framing { always_seen }
import ./grid { Spot, center_of }
import ./guesses { Guesses, bit_radius }
import ./labels { labels_for }
import ./lamp { hand_reach }
import ./overlay_sizes {
  caption_offset, is_called_on_the_left, mark_radius, pin_letter_offset, pin_radius,
  usual_label_half_size,
}
import ./play
import ./scale { celsius }
import ./things { Thing, millimeters }

const mark_scale = mark_radius / badge_radius

live things = play.game?.revealed() else []

pub view Overlay() {
  live marks = play.game?.guesses.marks else []

  (corner, size) = (always_seen.top_left, always_seen.size)

  <svg viewBox="{corner.x} {corner.y} {size.x} {size.y}" aria-hidden="true">
    for index, mark in @marks key index {
      <g
        class="mark {mark.kind.name}"
        transform="translate({mark.at.x} {mark.at.y}) scale({mark_scale})"
      >
        <BadgeShape kind={mark.kind}/>
        if play.is_uncovered and mark.points_to(@things) is none {
          <path class="wrong" d="M-10-10l20 20m0-20l-20 20"/>
        }
      </g>
    }
    if play.game is some(game) { <MarkCaptions guesses={game.guesses}/> }
    if play.pins.plaster is some(spot) { <Pin spot={spot} label="P" color="white"/> }
    for pin in play.pins.lettered key pin.letter {
      <Pin spot={pin.spot} label={pin.letter.label} color={pin.letter.color}/>
    }
    if play.is_uncovered and not camera.is_up and play.game is some(game) {
      <Depths things={@things} guesses={game.guesses}/>
    }
    if camera.is_up and play.game?.lamp.place() is some(at) {
      <circle cx={at.x} cy={at.y} r={hand_reach}/>
    }
    if play.pointer is some(at) and camera.reading is some(warmth) {
      <Probe at={at} warmth={warmth}/>
    }
  </svg>
}

// A mark has its call on one side, and on the other its number in the notebook.
view MarkCaptions(guesses: Guesses) {
  for index, mark in guesses.marks key index {
    is_flipped = is_called_on_the_left(mark)
    side = if is_flipped { -caption_offset } else { caption_offset }
    <g transform="translate({mark.at.x} {mark.at.y})" fill={color_of(mark.kind)}>
      if guesses.room.count(mark.kind) > 1 {
        <text class="beside" class.left={not is_flipped} x={-side}>
          "{guesses.number_of(index)}"
        </text>
      }
      if mark.call is some(call) {
        <text class="beside call" class.left={is_flipped} x={side}>"{millimeters(call)}?"</text>
      }
    </g>
  }
}

// A pin's ring goes round a mark that's in the same place, so both show.
view Pin(spot: Spot, label: Str, color: Literal) {
  at = center_of(spot)

  <g class="pin" transform="translate({at.x} {at.y})" fill={color}>
    <circle class="edge" r={pin_radius}/>
    <circle r={pin_radius} style.stroke={color}/>
    <circle class="point" r="0.4"/>
    <text x={pin_letter_offset.x} y={pin_letter_offset.y}>{label}</text>
  </g>
}

view Depths(things: List<Thing>, guesses: Guesses) {
  live labels = labels_for(things, guesses, play.pins)

  for index, label in @labels key index {
    (at, tip) = (label.center, label.tip)
    start = tip.max(at - usual_label_half_size).min(at + usual_label_half_size)
    <line x1={start.x} y1={start.y} x2={tip.x} y2={tip.y}/>
    <text class="depth" x={at.x} y={at.y}>{millimeters(things[index].depth)}</text>
  }
}

view Probe(at: Vec2, warmth: Int) {
  <g class="probe" transform="translate({at.x} {at.y})">
    <circle class="aim" r={bit_radius}/>
    if camera.is_up and camera.is_close { <circle r={camera.close_reach} stroke-dasharray="0.8"/> }
    if camera.is_up { <text y="-3.2">{celsius(warmth)}</text> }
  </g>
}
