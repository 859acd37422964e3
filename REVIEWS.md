# Reviews

## 2027-01-09, of d52810b

I played the built page in Chromium, with keys, mouse clicks and emulated touch.

- A whole season, its time lapse, take-backs up to the three-minute limit, and 33 window sizes.
- Links that are cut, padded, huge or opened twice, Back and Forward, and odd names.
- Storage that's full, blocked, unreadable or erased, a second tab, and a clipboard that refuses.
- Outside the page, 19,200 wild runs with take-backs, in 600 hotels. None entered a wall or had a
  wrong clock, and all 19,162 that finished passed the judging and read back from their links.

I found no wrong time, and no saved run was lost. Two controls can be ignored.

### Bugs

Both are at hotel No. 11, on Mar 17.

**1. "Back 2 s" and "Pause" do nothing while a finger is steering.**

- Input: on a touch screen of 390 by 800, slide a finger on the hotel and keep it down. At 3.00, tap
  "Back 2 s" with another finger, as someone who plays with two thumbs would.
- Right answer: the clock reads 2.00 and the game is paused. README.md says that the button takes
  back two seconds while a run is under way, and a finger is down for nearly all of a run.
- What happened: nothing, and the waiter skated on. Half a second later the clock read 3.62.
  "Pause" is ignored in the same way. With the first finger lifted, "Back 2 s" works. This was
  Chromium's emulated touch, and not a real phone.

**2. A brake that's held through B or P doesn't brake when the run carries on.**

- Input: steer the quick round (playing.tests) to 4.50. Hold Space, and keep holding it. Press B,
  and then hold Left for 0.8 s. Send no repeats of Space, since a keyboard stops repeating it once
  another key is pressed.
- Right answer: the waiter brakes, and stops in 4 cells, as they do if Space goes down just after B.
  README.md gives Space as the brake, and someone who takes back a bad corner may well be on it.
- What happened: the waiter skated 25 cells at full speed, exactly as with no brake. P at 2.50 does
  the same. So does an arrow: hold Up through B and then add Left, and the waiter goes due west.
  It's right that Up doesn't end the pause, but it's still ignored after Left has.

### For the owner to decide

README.md names both of these gaps.

- **If saved runs can't be read, the page doesn't say so.** With times for four mornings, and
  IndexedDB made to fail as it opens, the page showed the first day's welcome, with no times and
  seven mornings locked. A player would think that their season was gone. The times came back once
  it could be read and the page got the focus, and a slower run in between replaced none of them.
- **A forged challenge can halve a good time, with little care.** The head waiter's own Mar 17 line,
  retraced at a steady 40 cells a second, opens as "Wanda Sharp challenges you: 12.96 s on Mar 17".
  He takes 25.66. The page doesn't tell the friend that a time may be false.
