# Something in the Wall

A phone has been plastered into a wall, among pipes, hollows and steel covers. Warm the plaster, and watch it cool through a thermal camera. A hollow shows warm at first and metal cool, and deeper things come later and blurrier. Shallow things can turn over from about 13 seconds after a sweep starts, and rewinding tells which is which. It's written in Stet, and needs a browser that has WebGPU.

    stet run     # serves it, and prints the address
    stet prove   # proves the claims
    stet test    # runs the tests, some of them in Chromium

- **Warm** the wall by dragging the lamp over it, or press Even sweep.
- **Watch** it in one of three palettes. Point at a spot for its temperature and its cooling curve, take a close look to bring out faint things, or rewind and replay the film. Those put the lamp away, so choose Lamp to warm the wall again.
- **Cool** the wall to start again, as often as you like, from when it's first warmed until you drill. That puts the lamp away and stops the film, and the wall is cold within ten seconds.
- **Mark** the pipes, the hollows and the phone. You have one mark for each, and a right one earns a point for each millimeter of depth.
- **Pin** sound plaster and up to three spots, A to C, and read how deep each lies from the chart of its gap.
- **Call** a mark 10, 20, 30 or 40 mm. A right call doubles the thing's points, and a wrong one halves them.
- **Drill** once. The phone earns 100, and a pipe costs 50. With the drill's stop set at just the phone's depth it earns 200, and with a deeper stop 50. Then the plaster peels away.

A house has six rooms, which get deeper and more crowded, and there's always another house. In house 1 the phone is at its room's greatest depth, and from house 2 on it may be at any of the room's depths. After house 1,000,000 comes house 1, and your best is kept. Your score is saved in the browser as the drill starts. "How to read a wall" lists the keys.

## The rules that it keeps

The wall is 96 by 60 cells, in five layers of plaster and two of brick. A tick is one step of the game's time, a thirtieth of a second. The film is the camera's recording, and a shot is one picture on it.

**Heat moves in whole units, and is lost only through the wall's faces** (laws.stet has the rules, and wall.stet keeps them).
- Proved: every unit that the lamp supplied is in the wall or is counted as lost.
- Proved of each whole tick, whatever the player does: a lamp may add heat to the front layer, then cells trade, and then the front and back layers may lose some. Nothing else happens. Each trade is between two cells that share a side, goes from the warmer to the cooler, and never makes them change places.
- Proved: no cell gets hotter than the lamp. Without the lamp, the wall never gains heat, and no cell gets warmer than the warmest one was.
- Those proofs hold during Cool the wall too, when heat just moves much faster.
- The proofs say what may happen, and a wall that did nothing would pass them. So these are only tested:
  - Every two cells that touch trade in each ordinary tick, all of both faces cools, and heat spreads alike in each direction.
  - Where a lamp shines, how strongly, and that it reaches the end of each stroke, however many fall within a tick.
  - Hollows show warm at first and metal cool. A thing alone in a wall only turns over if it's shallow, and not in the first 13 seconds.
  - Deeper things show later, fainter and blurrier.

**The thermal view shows only true surface temperatures** (scale.stet, film.stet, camera.stet).
- Proved: a spot's reading is its surface cell's heat over its capacity. The film gets only the readings of the wall that's being played, and never changes a shot that it has taken. It drops one only when it's full, or when the lamp begins a new film.
- Proved: each shade that's handed to the thermal view's drawing code comes from that spot's reading and the camera's scale. The reading is the wall's own, as it is now or in just the shot that the camera is set to.
- Proved: shades go up evenly along the scale, so a warmer spot never gets a lower one. The whole wall's scale starts at the coolest reading and takes in all the rest. A close look's takes in the spots that were picked for its ring, and picking them is only tested. Spots beyond that scale get its first or last color. An end of the legend is open just when some spot lies beyond it. That it's then written with ≤ or ≥ is only tested.
- The proofs stop where draw/thermal.stet is given the shades. From there on it's tested: in all three palettes, and in a close look, spots on the screen are read against the legend and compared with a wall that the test warms itself. Also only tested: how often the film takes a shot, which shot the slider picks, and what the probe, the clock, the legend and the chart show.
- The screen blends between neighboring spots. Your marks and pins, the probe and the lamp's outline are drawn over the picture, outside the canvas.

**Every target leaves a visible trace under the standard sweep** (fairness.stet has the rule, and survey.stet checks it).
- The cold wall gets the Even sweep, and so does the same wall without each pipe, hollow or phone in turn. Half of the spots over that target have to differ by 0.5 °C and a twelfth of the color scale, at three looks in a row, half a second apart, within 15 seconds of the sweep's start. Steel covers are decoys, and aren't checked.
- This is checked on every wall as it's made, and one that fails is thrown away.
- Proved: the check passes a wall if it meets that rule, and only then. No game can be played on any other wall, and a game's Even sweep is the one that was checked. Once it has begun, only the drill can stop it, and nothing can restart it. A wall has just as many things of each kind as its room says.
- The rule and the check share the code for the sweep, for building a wall and for a thing's outline. So it's only tested that the sweep is even, and that each thing fills the cells where the drill would find it. Also only tested: that a wall is soon found, that nothing lies over the phone, and that every target can be marked.

**A film that has stopped is replaced only if you've since chosen Lamp or Even sweep, or gone to the next room** (game.stet, camera.stet).
- Rewinding, replaying, cooling or the film's stopping puts the lamp away. A marker, a pin or the drill stays in hand. With no tool, a press on the wall only points. Only choosing Lamp, or a new room, picks the lamp up again.
- Proved: when a game's film stops, the lamp isn't in hand, and is out unless a sweep is finishing after Cool the wall. From then on nothing changes that film, unless the game is told to pick up the lamp or to sweep.
- Proved: rewinding or replaying a film puts the lamp away and leaves any other tool in hand, and a close look never picks the lamp up.
- Only tested: that the page's other controls don't ask for the lamp or a sweep, that a press with no tool leaves a running film alone, and that the hint warns of a new film once the old one has stopped.

**While the hand lamp warms nothing, it doesn't begin, lengthen or replace a film** (game.stet).
- Proved: unless a sweep is under way or the wall gains heat, a film stays just as it is or runs nearer to its end.
- Only tested: that the film then has just the shots that it would have without the lamp, and that a drag from the floor onto the wall begins a new one.

**Nothing shows to the eye until you drill** (game.stet).
- Proved: the wall's face is all plaster, and a game's list of what's in the wall is empty until there's a hole. A game's wall and puzzle are private, but any code can make the same puzzle again from its house and room.
- Only tested: that two walls with different things give the same picture and the same words, when cold, during a sweep, and after it with marks made and the drill in hand. The camera on the floor, the legend, the charts and the pins' readings are thermal, so they do differ. None of them names a thing's depth.

**You get one hole** (guesses.stet, game.stet, progress.stet).
- Proved: once you've drilled, nothing in that game changes, including the marks, calls, pins and stop, the heat and the film. There are never more marks of a kind than the room says it has.
- Proved: a press marks, pins or drills only at the aim, and only while there's a GPU to draw the wall. A click or a tap moves the aim and presses, so a single tap drills. If there's no aim, Space just puts one in the middle. That the aim is drawn is only tested.
- Proved: a score is recorded only for the first room that has none, and the house's earlier rooms keep theirs. Your best never falls, and is at least a finished house's total, up to 1,000,000.
- Only tested: which marks are right, that the page saves the score that you earned and nothing else, that your best is no more than you earned, and that a reload or a second tab gives no second score.

**A swipe never spends your hole** (stage.stet).
- A finger drills where it landed, as it lifts, and only if it stayed within 10 pixels of there and no other finger was anywhere on the page. A touch that's interrupted drills nothing. A pen counts as a finger. The mouse and Space drill as they're pressed.
- Proved: with the drill in hand, a finger or a pen doesn't press the wall as it lands.
- Only tested: which touches drill as they lift, and where. No test has a pen.

**All that pins show comes from the film's true readings, and pins change no heat, film or score** (pins.stet, gaps.stet, game.stet).
- Proved: each lettered pin's gaps are its readings on the film minus the plaster pin's, with each timed from its own warmest shot, the earliest if tied. They run from 2.0 s after that for as long as both have shots, unless the film has lost its start. They're worked out from the pins and the film alone, so rewinding can't change them.
- Proved: a pin's finding is its widest gap of either sign, the earliest if tied, from unrounded readings. If all its gaps are under 0.5 °C it has no clear gap. If it has none at all, the finding says why.
- Proved: once the film has stopped, by itself or by cooling or the drill, a clear finding is marked "or later" just when the pin's last gap is as wide as its widest. A pin with no clear gap then has "not enough film" unless its gaps reach 10.0 s.
- Proved: placing, moving or removing a pin changes nothing else in a game, and a tick does the same wherever the pins are. Nothing else moves them, not even a new film, and no two have the same letter. The code that scores is never given them.
- Only tested: where a press puts a pin and which letter it gets, the words and their "so far", the chart, and that the guide gives the right depth for each kind of thing when it's alone in a wall. Also only tested, with six pins in two rooms: that wherever a film is stopped, a reading has the whole film's depth or one of those two warnings.

**A pin never gives a time from a film that has lost shots** (gaps.stet, game.stet).
- Once a film has dropped a shot, every lettered pin reads "film has lost its start" and has no curve, until a new film begins. "needs the plaster pin" comes first.
- Proved: that's each pin's finding just when there's a plaster pin and the film's first shot has gone, and a pin has no widest gap or curve unless that shot is still there. The words and the chart are only tested.

**Cooling changes no mark, call, pin, stop or score, and no shot that's on the film** (game.stet, wall.stet).
- Cooling puts the lamp out and away, stops the film and ends the demonstration. It lasts until the wall is cold, which means that every spot is less than 0.25 °C above the room, and stays so until it's warmed.
- An Even sweep that's under way finishes first, since only the drill may stop one. The film still stops at the press, and can be rewound and replayed at once.
- Proved: a wall can be cooled whenever it has been warmed and not drilled, and only then. Cooling changes no mark, call, pin or stop, and leaves any tool but the lamp in hand. The demonstration doesn't come back unless you reload.
- Proved: the press itself changes no shot. The film has stopped from then on, and doesn't change during the cooling, or after it until there's a new sweep or the hand lamp warms the wall. A sweep that's finishing doesn't take the camera off the film, and once it's out no lamp is lit until the cooling ends.
- Proved: cooling ends as soon as the lamp is out and every cell in every layer is cold, and otherwise only by the drill. A cold wall stays cold until a lamp is lit.
- Only tested: that the wall does go cold, and how soon. That's about two seconds after a sweep, and under five for a wall that's as hot as the lamp all through. Also only tested: the button, its key and the hint, and that the pins' guide gives the right depth on a wall that has just been cooled.

**If you never cool the wall, it and its film are as they were before there was any cooling,** except that a hand lamp that warms nothing isn't filmed (game.stet).
- Proved: nothing else that a game does begins a cooling, and without one its tick gives the same wall as a copy of the old tick. It gives the same whole game unless the hand lamp is lit and warms nothing. The two share the code for the lamps, the wall and the film.
- Only tested: that a minute's play gives the very heat and film that were written down before the change, and that the page asks for a cooling only from its button and key.

**The bit never strikes anything deeper than its stop** (guesses.stet).
- Proved: it strikes the front thing under it if that's no deeper than the stop, and otherwise nothing. A hole only costs points if a pipe is within its reach, and earns 200 just when it strikes the phone at the stop's own depth. A game begins with no stop.
- Only tested: the other scores for a hole with a stop, the report's words, the cracked screen, and that no water comes from a pipe that's beyond the stop.

**With no calls and no stop, the same marks and hole on the same wall score as they did before there were any** (guesses.stet).
- Proved, against a copy of the old rule. The two share the code for a thing's outline, and for which thing a mark counts for.
- Proved: only the oldest mark on a thing scores. A right call doubles its points, and a wrong one halves them. A call changes nothing else, including the order of the marks, and a new or moved mark has none.
- Only tested: that a room's score adds up its marks and its hole when there's a call or a stop, that the notebook's buttons and the keys call the mark that they're for, and that the wall and the report show each call.

**From house 2 on, the phone may lie at any of its room's depths** (puzzle.stet).
- Proved: it's at one of those depths, and in house 1 at the greatest.
- Only tested: that each depth comes up in houses 2 to 41, and that house 1's walls are as they were before this rule.

**Whatever is saved, the page opens and a room can be played** (progress.stet).
- A save is treated as one that can't be read if its house isn't from 1 to 1,000,000, it has over six scores, or a score or its best is beyond ±1,000,000. Play then begins at house 1, with no best.
- Those limits are checked on every load. The proofs use that same check, so it's only tested that it has the right limits.
- Proved: from a save that passes the check, finding the next room, adding up a house and recording a score can't panic, and the save still passes. So a best stops at ±1,000,000, which only scores that were written by hand can reach.
- Only tested: that every save within the limits is accepted as it stands, that the page reads its save through that check, and that a room can then be played to its report.

The other proofs say nothing of code that panics, which means that it stops on an error. Those about the camera rest on Stet's experimental model of a page's state.

Nothing about what a shader draws is proved. The page tests look in the picture for the room, both lamps, the thermal view, the drill, the peel, each kind of thing and what comes out of it. They use a software GPU, so the frame rate on a real one hasn't been measured.

## Limits

- A target has to change the picture, but needn't stand out from its neighbors within 15 seconds. The deep pipe in house 25's study is only plain to see at 19.
- Like all of a game's time, cooling waits while the tab is hidden or there's no GPU.
- Marks, calls, pins and the stop don't outlast a reload. Only scores are saved, so a reload before the drill gives the same wall, cold and unmarked.
- The Even sweep adds to any heat that's there, including that of the demonstration that a newcomer gets after 2.5 seconds, so cool the wall first. Traces are only checked on a wall with no heat in it.
- The pins' guide is for one Even sweep on a cold wall, so it can mislead after the demonstration or the hand lamp, unless you cool the wall. A cooled wall may keep up to 0.25 °C, which can move a reading by about 0.2 °C, and a 40 mm thing's time by about half a second. The guide can also mislead at a thing's edge, or near another thing.
- "or later" only gives the least depth. It goes by the last gap alone, so it's there even if the film stopped just at the widest, and isn't there if a gap narrowed and would have widened again. "no clear gap" on a stopped film may rest on as little as 10.0 s of gaps.
- Warming the wall more than 15 seconds into a film overfills it, unless you cool or drill before it's 45 seconds long. Any heat counts, even a click that's far from every pin. The pins' readings are then gone, though the rest of the film can still be rewound.

## What the brief left open

- The wall's faces are its front and its back. Its four edges lose nothing, even where a pipe passes through one.
- Only the lamps give heat. The sun from the window is scenery.
- There's one hand lamp, and it follows the finger that pressed last. A stroke that an Even sweep, a cooling or the drill follows within its tick is dropped, since nothing may disturb a sweep or warm a wall that's cooling or drilled.
- The color scale follows the wall's coolest and warmest spots, but spans at least 2 °C, or 0.5 °C in a close look.
- The camera comes up when the lamp is first put down after warming the wall, and goes down as the wall goes cold, unless you're looking at the film. The film keeps 45 seconds, and stops 30 seconds after the last warming, unless you cool the wall sooner. A lamp that's being held off the wall goes out as the film stops. If the shot that you've paused at drops off it, the picture and the clock move on to the oldest one that's left.
- Lighting a lamp takes the camera off the film, and back to the wall as it is, until you cool the wall.
- A mark counts for the nearest thing of its kind, within two cells. Where two pipes cross, a mark or the drill meets the one in front.
- A pin goes in the middle of the cell that's pressed, and takes the first letter that's free. A pin or a mark that's moved becomes the newest.
- Cooling and the drill both stop the film, so they end a reading's "so far". If both the plaster pin and film are missing, the page asks for the pin.
- On a small screen the whole wall stays in view, and the controls scroll under it, or beside it if the screen is held sideways. A swipe that begins on the picture doesn't scroll. Reaching them by finger is tested on screens from 320 by 568 to 600 by 1024, either way up, but not on a real phone.
- Choosing a palette gives the wall the focus, so that every key works at once, including the arrows and Space. The palettes are three buttons, which Tab reaches. That's only tested.
- The pins' chart has a logarithmic time axis, since the guide's times all come early.
- Where a room has several marks of a kind, they're numbered from the oldest, on the wall and in the notebook. The report also gives calls that didn't score.
- A drill that stops in plaster still makes dust. Its hole falls away with the plaster and leaves a ring, as does one that just reaches the phone.
- Each depth is written in the clear place that's nearest to its thing, with a line to it. The hint keeps to the left of the camera on the floor, and wraps if it has to.

## The code

It's in site/src. The rules are plain values: start with wall.stet, things.stet and game.stet. laws.stet and fairness.stet are only for claims. play.stet, camera.stet and house.stet have the page's state, and app.stet leads to its views. The shaders are in draw/, starting from scene.stet. There are no images. Stet has no part for charts, so those are plain SVG.

The page uses Stet's look, icons, dialog and shortcuts. It leaves out extra/data_table, since the report and the pins' readings are a few lines with nothing to sort or filter; widgets/menus, since a depth's five choices and the three palettes fit in a row and take one press; widgets/tabs, since Eye and Thermal share one canvas and have no panels; and toasts and tooltips, since the hint has to stay until it's acted on and every button has words on it.
