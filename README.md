# Something in the Wall

A phone has been plastered into a wall, among pipes, hollows and steel covers. Warm the plaster, and watch it cool through a thermal camera. Hollows stay warm, metal goes cool, and deeper things come later and blurrier. It's written in Stet, and needs a browser that has WebGPU.

    stet run     # serves it, and prints the address
    stet prove   # proves the claims
    stet test    # runs the tests, some of them in Chromium

- **Warm** the wall by dragging the lamp over it, or press Even sweep.
- **Watch** it in one of three palettes. Point at a spot for its temperature and its cooling curve, take a close look to bring out faint things, or rewind and replay the film.
- **Mark** the pipes, the hollows and the phone. You have one mark for each, and a right one earns a point for each millimeter of depth.
- **Drill** once. The phone earns 100, and a pipe costs 50. Then the plaster peels away.

A house has six rooms, which get deeper and more crowded, and there's always another house. Your score is saved in the browser as the drill starts. "How to read a wall" lists the keys.

## The rules that it keeps

The wall is 96 by 60 cells, in five layers of plaster and two of brick.

**Heat moves in whole units, and is lost only through the wall's faces** (wall.stet, heat.stet).
- Proved: every unit that the lamp supplied is in the wall or is counted as lost. Conduction loses none, and cooling touches only the front and back layers. Without the lamp, the wall never gains heat.
- Proved: between two cells, heat goes only from the warmer to the cooler, and never so much that they change places. No cell gets hotter than the lamp.
- Only tested: that heat does spread, to its neighbors and alike in each direction; that hollows show warm and metal cool; and that deeper things show later, fainter and blurrier.

**The thermal view shows only true surface temperatures** (scale.stet, draw/thermal.stet).
- Proved: a spot's reading is its surface cell's heat over its capacity. Its shade depends only on that reading and the scale, and a warmer spot never gets a lower shade. The whole wall's scale takes in every reading. A close look's scale doesn't, on purpose.
- Only tested: that the film keeps those readings, and that the shades reach the screen in the right places, in the legend's colors. The screen blends between neighboring spots. Your marks, the probe and the lamp's outline are drawn over the picture, outside the canvas.

**Every target leaves a visible trace under the standard sweep** (survey.stet, puzzle.stet).
- This is checked on every wall as it's made, and one that fails is thrown away. The cold wall gets the Even sweep, and so does the same wall without each pipe, hollow or phone in turn. Half of the spots over that target have to differ by 0.5 °C and a twelfth of the color scale, at three looks half a second apart, within 15 seconds. Steel covers are decoys, and aren't checked.
- Proved: no Puzzle can be made that hasn't passed that check.
- Only tested: the check itself, that a wall is soon found, and that nothing lies over the phone.

**You get one hole** (guesses.stet).
- Proved: once you've drilled, drilling and marking change nothing. There are never more marks of a kind than the room says it has.
- Only tested: what the drill strikes, which marks are right, and the score.

Nothing about drawing is proved. The page tests look in the picture for the room, both lamps, the thermal view, the drill, the peel, each kind of thing and what comes out of it. They use a software GPU, so the frame rate on a real one hasn't been measured.

## What the brief left open

- The wall's faces are its front and its back. Its four edges lose nothing, even where a pipe passes through one.
- Only the lamps give heat. The sun from the window is scenery.
- The color scale follows the wall's coolest and warmest spots, but spans at least 2 °C, or 0.5 °C in a close look.
- The camera comes up when the lamp is first put down, and goes down when the wall is cold. The film keeps 45 seconds, and stops 30 seconds after the lamp does.
- Where two pipes cross, a mark or the drill meets the one in front.

## The code

It's in site/src. The rules are plain values: start with wall.stet, things.stet and game.stet. play.stet, camera.stet and house.stet have the page's state, and app.stet leads to its views. The shaders are in draw/, starting from scene.stet. There are no images.

The page uses Stet's look, icons, dialog and shortcuts. It leaves out extra/data_table, since the report is a few lines with nothing to sort or filter; widgets/tabs, since Eye and Thermal share one canvas and have no panels; and toasts and tooltips, since the hint has to stay until it's acted on and every button has words on it.
