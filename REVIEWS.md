# Reviews

## 2027-01-09, at ff2d9f7

I found one bug. The examples are in house 1, and were seen on the page in Chromium. "The hallway's pins" are the plaster at (20, 30), and spots at (50, 10), (76, 31) and (56, 46).

**Tried.** On the page: cooling during a sweep, with a finger down, while rewound, with a full film, on a wall that's already cold, and with the GPU lost; then drilling, replaying, reloading and going to the next room; two tabs on one wall; 400 random keys, presses and waits; and windows 320, 390 and 800 pixels wide. On the rules: a pin on each of the 1,480 things in houses 1 to 40, on a new wall and on a cooled one, and making 360 more walls, up to house 1,000,000. Those coolings all took under 2 s, and none changed a depth by the guide. I didn't try a real GPU or another browser, so "without stutter" is unchecked.

### Bug: Cool the wall doesn't put out an Even sweep, and the pins' readings are lost

- **Input.** In the hallway, with its pins, press Even sweep before the demonstration and wait 15 s. Press Even sweep again, as if by mistake, and Cool the wall 0.2 s later. At that press, A reads "4.3 °C cooler at 3.2 s so far".
- **The right answer.** The lamp goes out, the film ends at 15.1 s, and A reads "4.3 °C cooler at 3.2 s". The ticket says that the button can be pressed "whenever I like", that "it puts the lamp out", that "the film stops there", and that "the pins still read it".
- **What it did.** The hint said "Cooling the wall…" while the lamp went on heating the wall. The film ran on to 16.9 s, and all three pins changed to "not enough film", for good.
- **With a full film, shots go too.** Sweep at 0, 20 and 45 s, and cool 0.2 s later. The film had shots 2 to 451 at the press, and ended with 20 to 469. The ticket's "must hold" is that cooling changes no shot that's on the film. Replay, pressed 1 s into that cooling, did nothing.
- README.md does say that a sweep finishes first, to keep its own rule that only the drill stops one. The ticket makes no such exception, and the owner hasn't yet answered the last session's question about it.

### For the owner to decide

1. **A film that's cut short gives a wrong depth, with no warning.** In the attic, pin the plaster at (91, 45) and spots at (18, 26) and (65, 47). Sweep the cold wall, and cool it 8 s later. They read "1.2 °C warmer at 6.0 s" and "0.7 °C cooler at 6.0 s", which the guide makes 30 mm. Both are 40 mm deep, and 6.0 s is just where the film ends. The ticket asks for "so far" to go. Should a gap that was still widening say so?
2. **A lamp press that warms nothing still throws away a stopped film.** In the hallway, with its pins, sweep, cool after 10 s, choose Lamp, and click the floor at (48, 77.5). The wall stays cold, but a blank film replaces the old one, and the pins say "not enough film". README.md allows that once Lamp is chosen. The help says that the film "lasts until you next warm the wall".
3. **Cooling shows the deep things at once.** Sweep the attic, and cool it 2.6 s after the sweep starts. In the thermal view 0.2 s later, the 40 mm hollow at (18, 26) is the brightest thing on the wall, and the 40 mm trace at (65, 47) can be seen. Their gaps are otherwise widest after about 10 s. The temperatures are true, but it's a free way round "deeper things appear later".
4. **One tap spends the hole.** With Drill in hand on a touch screen, the first tap drills, with no aim shown before it. Only Space shows the aim first. README.md's proved rule read as if every press did.
5. **The guide can be wrong beside another thing,** as README.md warns but the page doesn't. A pin in a thing's middle gave the wrong depth for 9 of the 1,480. All were pipes within about three cells of something else, as is the bathroom's 30 mm pipe at (38, 24), which reads as 10 mm. This one was seen on the rules.

### The gate can fail by chance on a busy machine

It failed once on this review, which changes no code, with "waited 30000 ms for load" in play.tests. Any test that opens the page in Chromium could fail that way. Players aren't affected, since the built page loads in about 0.1 s.

- **Why.** A test's tab runs `worker.run` on the page's own thread, so the first wall is checked before the page has loaded. That takes 2 s on an idle machine, and took up to 11 s beside the other tests. A load has 30 s, whatever `set_time_limit` says.
- **To see it.** Run a test that calls `open_house` beside 80 busy loops, on 4 cores.
- **A cure, not made here.** In a scratch copy, `await sleep(1ms)` before `worker.run` in house.stet cut the load to 0.2 s, and that test then passed beside the same loops. The rest of the tests weren't run with it. A test can't provide its own `Workers`, so I found no cure that leaves the program alone.
