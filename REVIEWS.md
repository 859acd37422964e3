# Reviews

## 2027-01-09, of d52810b

I played the built page in Chromium, with keys, mouse clicks and emulated touch.

- A whole season, its time lapse, take-backs up to the three-minute limit, and 33 window sizes.
- Links that are cut, padded, huge or opened twice, Back and Forward, and odd names.
- Storage that's full, blocked, unreadable or erased, a second tab, and a clipboard that refuses.
- Outside the page, 19,200 wild runs with take-backs, in 600 hotels. None entered a wall or had a
  wrong clock, and all 19,162 that finished passed the judging and read back from their links.

I found no wrong time, and no saved run was lost. Two controls can be ignored.

### Bugs

Both are at hotel No. 11, on Mar 17.

**1. "Back 2 s" and "Pause" do nothing while a finger is steering.**

- Input: on a touch screen of 390 by 800, slide a finger on the hotel and keep it down. At 3.00, tap
  "Back 2 s" with another finger, as someone who plays with two thumbs would.
- Right answer: the clock reads 2.00 and the game is paused. README.md says that the button takes
  back two seconds while a run is under way, and a finger is down for nearly all of a run.
- What happened: nothing, and the waiter skated on. Half a second later the clock read 3.62.
  "Pause" is ignored in the same way. With the first finger lifted, "Back 2 s" works. This was
  Chromium's emulated touch, and not a real phone.

**2. A brake that's held through B or P doesn't brake when the run carries on.**

- Input: steer the quick round (playing.tests) to 4.50. Hold Space, and keep holding it. Press B,
  and then hold Left for 0.8 s. Send no repeats of Space, since a keyboard stops repeating it once
  another key is pressed.
- Right answer: the waiter brakes, and stops in 4 cells, as they do if Space goes down just after B.
  README.md gives Space as the brake, and someone who takes back a bad corner may well be on it.
- What happened: the waiter skated 25 cells at full speed, exactly as with no brake. P at 2.50 does
  the same. So does an arrow: hold Up through B and then add Left, and the waiter goes due west.
  It's right that Up doesn't end the pause, but it's still ignored after Left has.

### For the owner to decide

README.md names both of these gaps.

- **If saved runs can't be read, the page doesn't say so.** With times for four mornings, and
  IndexedDB made to fail as it opens, the page showed the first day's welcome, with no times and
  seven mornings locked. A player would think that their season was gone. The times came back once
  it could be read and the page got the focus, and a slower run in between replaced none of them.
- **A forged challenge can halve a good time, with little care.** The head waiter's own Mar 17 line,
  retraced at a steady 40 cells a second, opens as "Wanda Sharp challenges you: 12.96 s on Mar 17".
  He takes 25.66. The page doesn't tell the friend that a time may be false.

## 2027-01-09, second review, of 9810b02

I looked where the first review didn't, with the built page in headless Chromium. The code hasn't
changed since, so its two bugs are still open.

- Whether a waiter can always get out of a place: 4 million short runs by the keys, in hotels 1 to
  1,000, outside the page. I replayed four of the stuck ones in the page.
- A lost canvas, leaving the page in mid-run, and a reload or a killed browser just after a finish.
- Caps Lock, keys behind a dialog, a mouse let go outside the rink, double clicks and odd hotel
  numbers.
- The results table, the time lapse's slider, how often the bell rings, large text and forced colors.
- A slow processor, a three-minute run in real time, and memory after 30 hotels.

I found no wrong time, and no saved run was lost. There are three more bugs.

### Bugs

**1. The waiter can get stuck between a stove and a melting wall, where no arrow moves them.**

- Input: at hotel No. 542 on Mar 16, hold Down and Right for 0.7 s, and then Up for 1.1 s. The waiter
  stops beside the kitchen's stove, at (27.5, 58.7). Now hold Down.
- Right answer: they back out the way that they came, since the floor behind them is clear. The
  briefing tells players to "look for new gaps by the stoves", so they'll try this one.
- What happened: nothing moved, and the clock ran on. I held each of the eight directions for 3 s
  from that place, and then all eight in turn for 16 s. Pressing B gets out, for its penalty.
- It also happens on Mar 16 at No. 773 (Up and Right for 0.7 s, then Down for 1.3 s) and at No. 82
  (Down and Right for 0.6 s, then Up and Right for 1.1 s). The timing matters: with real frames it
  took 3 of 4 tries at No. 542, and all 4 at No. 82.
- Outside the page, 291 of the 4 million runs ended where no held direction gets out, nearly all on
  Mar 15 to 17. They were in 136 of the 1,000 hotels, though the search stayed near the kitchen.
  None was in No. 11. Switching between keys usually works loose, but at No. 542, 8 of 20 tries at
  random keys were still stuck after 30 s. Some angle of a pointer always got out, at worst 3 of 360.

**2. If the browser loses the canvas, the hotel stays invisible.**

- Input: open any morning with a canvas that the GPU draws, and have the GPU's process restart, as
  it does after a driver's reset. I used DevTools' `Browser.crashGpuProcess`, with SwiftShader.
- Right answer: the hotel is drawn again once the browser has restored the canvas.
- What happened: the waiters and the rooms' signs came back, on a bare background. There were no
  walls, floor, furniture or puddles, but a run could be started and was timed. Waiting 28 s, R and
  choosing the same morning didn't help. Choosing another morning did.

**3. A run isn't paused by leaving the page, and a key that was down stays down.**

- Input: at No. 11 on Mar 17, hold Down, and press the mouse's Back button to go to the page before.
  Let go of Down there, and press Forward. Chromium keeps the game in its back-forward cache.
- Right answer: the game is paused and no key is held, as after switching to another tab.
- What happened: the run went on at once, and the waiter skated 35 cells south with no key down.
  Holding Up then did nothing, until Down had been pressed again.

### For the owner to decide

README.md names the first three.

- **Slow motion can be sent as a challenge.** At 2 frames a second, the quick round has five times as
  long for each turn. It's still saved as 24.66 with three stars, and gets a link like any other.
- **A reload forgets a win on a locked morning.** After beating Wanda Sharp with 24.66, a reload
  left nothing to challenge back with. The page says only that the run won't count toward the season.
- **The first run by touch was silent** as long as the first finger stayed down. The second had sound.
- **A double click on "Close the hotel" skips most of the time lapse.** At 1280 by 800 the second
  click lands on the slider, and the thaw stops at Mar 19. It can be played again.
- **The prompt can hide rooms before a run.** In a challenge at 1366 by 650, with the browser's text
  at 24 pixels, it covers rooms 302 and 305.
