# Reviews

## 2027-01-09, at ff2d9f7

I found one bug. The examples are in house 1, and were seen on the page in Chromium. "The hallway's pins" are the plaster at (20, 30), and spots at (50, 10), (76, 31) and (56, 46).

**Tried.** On the page: cooling during a sweep, with a finger down, while rewound, with a full film, on a wall that's already cold, and with the GPU lost; then drilling, replaying, reloading and going to the next room; two tabs on one wall; 400 random keys, presses and waits; and windows 320, 390 and 800 pixels wide. On the rules: a pin on each of the 1,480 things in houses 1 to 40, on a new wall and on a cooled one, and making 360 more walls, up to house 1,000,000. Those coolings all took under 2 s, and none changed a depth by the guide. I didn't try a real GPU or another browser, so "without stutter" is unchecked.

### Bug: Cool the wall doesn't put out an Even sweep, and the pins' readings are lost

- **Input.** In the hallway, with its pins, press Even sweep before the demonstration and wait 15 s. Press Even sweep again, as if by mistake, and Cool the wall 0.2 s later. At that press, A reads "4.3 °C cooler at 3.2 s so far".
- **The right answer.** The lamp goes out, the film ends at 15.1 s, and A reads "4.3 °C cooler at 3.2 s". The ticket says that the button can be pressed "whenever I like", that "it puts the lamp out", that "the film stops there", and that "the pins still read it".
- **What it did.** The hint said "Cooling the wall…" while the lamp went on heating the wall. The film ran on to 16.9 s, and all three pins changed to "not enough film", for good.
- **With a full film, shots go too.** Sweep at 0, 20 and 45 s, and cool 0.2 s later. The film had shots 2 to 451 at the press, and ended with 20 to 469. The ticket's "must hold" is that cooling changes no shot that's on the film. Replay, pressed 1 s into that cooling, did nothing.
- README.md does say that a sweep finishes first, to keep its own rule that only the drill stops one. The ticket makes no such exception, and the owner hasn't yet answered the last session's question about it.

### For the owner to decide

1. **A film that's cut short gives a wrong depth, with no warning.** In the attic, pin the plaster at (91, 45) and spots at (18, 26) and (65, 47). Sweep the cold wall, and cool it 8 s later. They read "1.2 °C warmer at 6.0 s" and "0.7 °C cooler at 6.0 s", which the guide makes 30 mm. Both are 40 mm deep, and 6.0 s is just where the film ends. The ticket asks for "so far" to go. Should a gap that was still widening say so?
2. **A lamp press that warms nothing still throws away a stopped film.** In the hallway, with its pins, sweep, cool after 10 s, choose Lamp, and click the floor at (48, 77.5). The wall stays cold, but a blank film replaces the old one, and the pins say "not enough film". README.md allows that once Lamp is chosen. The help says that the film "lasts until you next warm the wall".
3. **Cooling shows the deep things at once.** Sweep the attic, and cool it 2.6 s after the sweep starts. In the thermal view 0.2 s later, the 40 mm hollow at (18, 26) is the brightest thing on the wall, and the 40 mm trace at (65, 47) can be seen. Their gaps are otherwise widest after about 10 s. The temperatures are true, but it's a free way round "deeper things appear later".
4. **One tap spends the hole.** With Drill in hand on a touch screen, the first tap drills, with no aim shown before it. Only Space shows the aim first. README.md's proved rule read as if every press did.
5. **The guide can be wrong beside another thing,** as README.md warns but the page doesn't. A pin in a thing's middle gave the wrong depth for 9 of the 1,480. All were pipes within about three cells of something else, as is the bathroom's 30 mm pipe at (38, 24), which reads as 10 mm. This one was seen on the rules.

### The gate can fail by chance on a busy machine

It failed once on this review, which changes no code, with "waited 30000 ms for load" in play.tests. Any test that opens the page in Chromium could fail that way. Players aren't affected, since the built page loads in about 0.1 s.

- **Why.** A test's tab runs `worker.run` on the page's own thread, so the first wall is checked before the page has loaded. That takes 2 s on an idle machine, and took up to 11 s beside the other tests. A load has 30 s, whatever `set_time_limit` says.
- **To see it.** Run a test that calls `open_house` beside 80 busy loops, on 4 cores.
- **A cure, not made here.** In a scratch copy, `await sleep(1ms)` before `worker.run` in house.stet cut the load to 0.2 s, and that test then passed beside the same loops. The rest of the tests weren't run with it. A test can't provide its own `Workers`, so I found no cure that leaves the program alone.

## 2027-01-09, a second look, at c37f838

I found two more bugs. The code hasn't changed, so all of the above still stands. The examples are in house 1, and were seen on the built page in Chromium, in real time, with the browser's own mouse, key and touch events.

**Tried.** On the page: seven phone and tablet sizes by touch, and turning the phone in the middle of a room; a stray click while the film runs; the keys after using the slider, the palette, the help and buttons that then become unavailable; letting go of the lamp outside the picture, with two buttons down, and by Tab; storage that's full or blocked; no workers; and a whole house with calls and stops, pressing the drill and Next room twice, whose scores added up. With drawing turned off, the page's thread was busy for under 30% of the time, with a full film, three pins, a cooling and the peel. On the rules: the plaster pin all over the sound plaster of houses 1 to 6, where its place changed the guide's depth for only two things, both 40 mm pipes; and the 1,480 depth labels of houses 1 to 40, of which one points at a crossing of two pipes. I didn't try a real phone, a real GPU or another browser.

### Bug: on a phone that's held sideways, no control can be reached

- **Input.** Open the page on a touch screen of 844 by 390, and swipe up to get to the notebook. It's the same at 667 by 375, 800 by 600, 915 by 412 and 932 by 430.
- **The right answer.** The page scrolls, or the controls are in view. The ticket that added pins asks that it all "works by mouse, touch and keys", and the tests lay the page out at 740 by 360.
- **What it did.** The picture filled the screen, with no button in view. Swipes from the middle, the bottom edge and both bottom corners, and one with two fingers, scrolled it by 0 pixels. They only worked the lamp. So nothing can be swept, marked or drilled, and nothing says to turn the phone. A mouse wheel does scroll it, and so does a swipe at 390 by 844.
- **It can cost the hole.** In the kitchen at 390 by 844, choose Drill, turn the phone sideways, and swipe up from (72, 40) to get back to the notebook. The page was at its top after the turn, so the swipe burst a pipe and −50 was saved. The report and Next room were out of reach too.

### Bug: one click that warms nothing makes 40 mm things read as 10 mm

- **Input.** In the attic, press Even sweep on the cold wall. After 25 s, with the lamp still in hand, click the floor at (20, 77.5), which is out of the lamp's reach of the wall. Pin the plaster at (91, 45), and spots at (18, 26), (65, 47) and (11, 11). Wait for the film to stop.
- **The right answer.** "1.5 °C warmer at 9.6 s", "1.0 °C cooler at 10.1 s" and "2.2 °C cooler at 6.3 s", which are 40, 40 and 30 mm. The page gives just those without the click. The wall has had one Even sweep from cold and no other heat, which is all that the guide asks for.
- **What it did.** It gave those readings at first. Then the film ran on to 55.0 s and lost its first 10.1 s, with the sweep in them. The readings ended as "1.1 °C warmer at 2.3 s", "1.2 °C cooler at 2.0 s" and "1.9 °C cooler at 2.0 s", with no warning. The guide makes all three 10 mm. B is the phone, so a stop that's set by it falls 30 mm short.
- A click on the wall at (92, 4), far from every pin, ended with the same readings. On a touch screen, pointing at a spot to read it is such a click.
- README.md does say that the film keeps 45 seconds, and that a pin is timed from the warmest shot that's still on it. The page says neither. This isn't point 2 above, where a stopped film is replaced and the pins say that there isn't enough.

### For the owner to decide

1. **Choosing a palette turns the keys off.** The list keeps the focus, so 1 then doesn't pick up the pipe's marker, and R chooses Rainbow in place of Replay. They work again after a click elsewhere. If Drill was in hand, it still is, for a player who thinks that they've changed to a marker.
2. **The last shot of a stopped film can't be seen.** The slider's right end shows the live wall, so a film that ends at 55.0 s can only be rewound to 54.9 s or earlier.
