# Something in the Wall

This is a game about finding hidden things by their heat, as building surveyors do. A phone has been plastered into a wall, among pipes, hollows and steel covers. You warm the plaster with a lamp, and watch it cool through a thermal camera. A hollow shows warm at first and metal shows cool, and deeper things come later and blurrier. You then get one hole to reach the phone.

A house has six rooms, which get deeper and more crowded, and there's always another house.

## Run it, and play the first room

The game is written in Stet, and needs a browser that has WebGPU.

    stet run     # serves the game, and prints the address to open
    stet prove   # proves the claims
    stet test    # runs the tests, some of them in Chromium

Your first visit opens in house 1's hallway. The notebook has the tools, and you may have to scroll it. You can take as long as you like over each step.

1. Wait a few seconds, and a lamp winds down the wall by itself. This demonstration leaves uneven heat, so press **Cool the wall**, and wait until the hint under the wall no longer says "Cooling the wall…".
2. Press **Even sweep**. A tall lamp crosses the wall, and the camera films it. Wait about half a minute, until the hint ends with "Warming the wall starts a new film."
3. Drag the slider beside Replay to the left, until the clock reads about 4.0 s. The dark line with a step in it is a pipe, and the bright patch on the right is a hollow. The small dark oblong, three fifths of the way across and three quarters of the way down, is the phone.
4. Press **Pin plaster**, and click the plain wall a fifth of the way across and halfway down. Press **Pin a spot**, and click the middle of the oblong.
5. The notebook now charts the gap between those two temperatures, and says when it was widest, with something like "4.4 °C cooler at 3.2 s". The guide under the chart says that a time from 2.5 to 5 s means a depth of 20 mm.
6. Press **20** beside Stop, so that the bit goes just that deep. Press **Drill**, and click the middle of the oblong. The plaster peels away, and the report says "You found the phone, without a scratch." That earns 200.

You can earn more by marking what you see before you drill, and calling each mark's depth. "How to read a wall" explains the rest, and lists the keys.

## What is proved, and what is only tested

These rules must always hold. The wall is 96 by 60 cells, in five layers of plaster and two of brick, and a spot is a cell on its front. A tick is a thirtieth of a second. The film is the camera's recording, and a shot is one picture on it.

The proofs say nothing of code that stops on an error, except for saves. Those about the page rest on Stet's experimental model of its state. Nothing about what a shader draws is proved, so tests look in the picture for the room, the lamps, the drill, the peel and each kind of thing.

### Heat moves in whole units, and is lost only through the wall's faces

It's proved that every unit from a lamp is in the wall or is counted as lost. In each tick, even during Cool the wall, a lamp may warm the front layer, then cells trade, and then the two faces may lose heat. Nothing else happens. A trade goes from a warmer cell to a cooler one that touches it, and never makes them change places. No cell gets hotter than the lamp, and without the lamp none gets warmer than the warmest was.

A wall that did nothing would pass those proofs. So it's only tested that heat does spread evenly and leave, where the lamps shine, and how each kind of thing shows at each depth. A test also compares a minute's heat and film with figures that were written down.

### Every target leaves a visible trace under the Even sweep

Each new wall is swept, and so is the same wall without each pipe, hollow or phone in turn. Half of the spots over that target have to differ by 0.5 °C and a twelfth of the color scale, at three looks in a row, half a second apart, within 15 seconds of the sweep's start. A wall that fails is thrown away. Steel covers are decoys, and aren't checked.

It's proved that the check passes just the walls that meet this rule, and that no other wall can be played. Your Even sweep is the one that was checked, nothing restarts it, and only the drill can stop it. A wall has just the things that its room lists. Its phone is at one of the room's depths, and in house 1 at the greatest.

The rule and the check share the code that builds and sweeps a wall. So it's only tested that the sweep is even, and that each thing is where the drill would find it. It's also only tested that a wall is soon found, that nothing lies over the phone, that every target can be marked, that later houses use each depth, and that house 1's walls never change.

### The thermal view shows only true surface temperatures

It's proved that each shade which is handed to the drawing code comes from that spot's true temperature, now or in the shot that the camera is set to. Shades go up evenly along a scale that takes in the whole wall, or the spots that were picked for a close look. An end of the legend is open just when some spot lies beyond it.

The rest is only tested, mostly by reading the screen against the legend in each palette. That includes which spots a close look picks, which shot the slider picks, and what the probe, the clock, the legend and the chart show.

### Nothing shows to the eye until you drill

It's proved that the wall's face is all plaster, and that a game lists nothing in its wall until there's a hole. Any code could still make the same wall again from its house and room. So it's only tested that two walls which hide different things give the same picture and words, apart from the thermal readings.

### The film is true, and only you can replace it

The film takes ten shots a second, and keeps 45 seconds. It stops by itself 30 seconds after the last warming. Those times are only tested, and these rules are proved:

- Cooling the wall or drilling stops the film at once.
- The film gets only the readings of the wall that's being played, and never changes a shot. It drops shots only when it's full, or when a new film begins.
- Only a sweep, or heat that reaches the wall, begins, lengthens or replaces a film.
- When a film stops before the drill, the lamp is put away, and nothing changes that film until the game is told to pick up the lamp or to sweep.
- Rewinding or replaying a film puts the lamp away too, and leaves any other tool in hand. A close look never picks the lamp up.

It's only tested that nothing but Lamp or a new room picks the lamp up again, that nothing but Even sweep asks for a sweep, that a press with no tool only points, and that the hint warns of a new film.

### Pins only read the film, and warn when it's too short

It's proved that a lettered pin's gaps are its readings on the film minus the plaster pin's, from 2.0 s after each was warmest, wherever the film is rewound to. Its reading is its widest gap, the earliest if tied, or "no clear gap" if all are under 0.5 °C. Pins change no heat, film or score, no two share a letter, and only you move them. Each of these warnings is proved to be given just when it applies:

- Without a plaster pin, a pin reads "needs the plaster pin". Otherwise, once the film has dropped a shot, it reads "film has lost its start" and has no curve.
- While the film runs, a reading is "so far". Once it has stopped, a clear gap is "or later" if the last gap is as wide as the widest.
- A pin reads "not enough film" if it has no gaps, or if a stopped film has no clear gap and its gaps don't reach 10.0 s.

The wording, the chart, and where a press puts a pin are only tested. So is the guide's depth, for each kind of thing alone in a new or a cooled wall. Six pins are tested to give the whole film's depth or a warning, wherever the film is stopped.

### Cooling the wall costs nothing

It's proved that you can cool a wall whenever it has been warmed and not drilled, and that this changes no mark, call, pin, stop or shot. It ends the demonstration until you reload. A sweep that's under way finishes first, and then no lamp is lit until the cooling ends. That's as soon as every cell is less than 0.25 °C above the room, or when you drill. A cold wall stays cold until it's warmed. A game never cools its wall unless it's told to.

It's only tested that the wall does go cold, which takes about two seconds after a sweep and under five at worst. So are the button, its key and the hint.

### You get one hole, and never spend it by a swipe

It's proved that nothing in a game changes once you've drilled. A press marks, pins or drills only at the aim, and only while there's a GPU to draw the wall. With the drill in hand, a finger or a pen does nothing to the wall as it lands.

A finger drills where it landed, as it lifts, if it stayed within 10 pixels, wasn't interrupted, and was the only one on the page. That's only tested, and no test has a pen. It's also only tested that the aim is drawn, and that Space first shows one if there's none.

### Only the oldest mark scores, and the bit never passes its stop

It's proved that you never have more marks of a kind than the room has things of that kind. Only the oldest mark on a target scores, and it earns a point for each millimeter of depth. A right call doubles that, and a wrong one halves it. A call changes nothing else, and a new or moved mark has none.

It's proved that the bit strikes the front thing under it, unless that's deeper than the stop. A game begins with no stop, and the phone then earns 100 and a pipe costs 50. A hole only costs points if a pipe is within its reach, and earns 200 just when the phone is struck at the stop's own depth.

It's only tested where a thing's outline lies, which thing a mark counts for, and what else a hole with a stop earns, such as 50 for the phone if the stop is too deep. So are the room's total when there's a call or a stop, the controls for calls, and the report.

### A room is scored once, and no save can break the game

Your score is saved in the browser as the drill starts. It's proved that a score is recorded only for the first room that has none, and that earlier rooms keep theirs. Your best never falls, and is at least a finished house's total, up to 1,000,000.

Every load checks the save. It's set aside if its house isn't from 1 to 1,000,000, it has over six scores, or a score or its best is beyond ±1,000,000. Play then begins at house 1, with no best. It's proved that a save which passes can't cause an error in keeping score, and still passes afterward.

It's only tested that the check has those limits, that the page uses it, that the page saves just what you earned, and that a reload or a second tab gives no second score.

## Limits

- Cooling shows deep things early. Heat moves much faster then, so a 40 mm thing can stand out at once, where it would otherwise take about 10 seconds.
- The slider's right end is the live wall, so a film's last shot can't be seen.
- Shallow things can turn from warm to cool, or back, from about 13 seconds after a sweep starts. Rewinding tells which is which.
- A target has to change the picture, but needn't stand out from its neighbors within 15 seconds. The deep pipe in house 25's study is only plain to see at 19.
- The trace check and the pins' guide both assume one Even sweep on a cold wall, and a sweep adds to any heat that's there. Even a cooled wall can move a reading by about 0.2 °C, and a 40 mm thing's time by about half a second. The guide can also mislead at a thing's edge, or near another thing.
- "or later" only gives the least depth. It's there even if the film stopped just at the widest gap, and isn't there if a gap narrowed and would have widened again.
- Any warming more than 15 seconds into a film overfills it, unless you cool or drill before it's 45 seconds long. The pins' readings are then gone, though the rest can still be rewound.
- Only scores are saved, so a reload before the drill gives the same wall, cold and unmarked. After house 1,000,000 comes house 1, and your best is kept.
- The game's time waits while the tab is hidden or there's no GPU.
- The tests use a software GPU, and touch screens from 320 by 568 to 600 by 1024, either way up. Nothing has been tried on a real GPU or a real phone.

## What the brief left open

- The wall's faces are its front and its back, and its four edges lose nothing. Only the lamps give heat, and the sun from the window is scenery.
- The demonstration begins after 2.5 seconds in house 1's hallway, unless you've already warmed the wall.
- There's one hand lamp, and it follows the finger that pressed last. A stroke is dropped if a sweep, a cooling or the drill follows it within its tick. A lamp that's held off the wall goes out as the film stops.
- The color scale follows the coolest and warmest spots, but spans at least 2 °C, or 0.5 °C in a close look. The screen blends between spots, and marks, pins and the probe are drawn over it.
- The camera comes up when the lamp is first put down, and goes down as the face goes cold, unless you're looking at the film. A lit lamp takes it off the film, except during a cooling. If a paused shot drops off the film, the picture moves on to the oldest that's left.
- A click or a tap moves the aim and presses at once, so a single one drills. A pen counts as a finger.
- A mark counts for the nearest thing of its kind, within two cells. Where two pipes cross, a mark or the drill meets the one in front. Marks of one kind are numbered from the oldest, and the report also gives calls that didn't score.
- A pin goes in the middle of its cell, and takes the first free letter. A pin or a mark that's moved becomes the newest. The pins' chart has a logarithmic time axis, since the guide's times all come early.
- A drill that stops in plaster still makes dust. Its hole falls away with the plaster and leaves a ring, as does one that just reaches the phone.
- Each depth is written in the clear place that's nearest to its thing, and the hint keeps clear of the camera on the floor.
- On a small screen the whole wall stays in view, and the controls scroll under it, or beside it if the screen is sideways. A swipe that begins on the picture doesn't scroll.
- Choosing a palette gives the wall the focus, so that every key works at once.

## The code

The code is in site/src. The rules are plain values, so start with wall.stet, things.stet and game.stet. The page's state is in play.stet, camera.stet and house.stet, and app.stet leads to its views. Input comes through pointers.stet and keys.stet, and frames.stet runs the shaders in draw/.

A test is beside the module that it's about, or in a file named for its subject, such as cooling.tests. Their shared helpers are in player.tests, bench.tests and places.tests. laws.stet, fairness.stet, game_proofs.stet and the tests' own models repeat some of the code on purpose, so never merge them with what they check.

The page uses Stet's look, icons, dialog and shortcuts. Stet has no part for charts, so those are plain SVG. The page leaves out extra/data_table, since the report has nothing to sort or filter, and widgets/menus, since each choice fits in a row. It leaves out widgets/tabs, since Eye and Thermal share one canvas, and toasts and tooltips, since the hint has to stay and every button has words on it.
