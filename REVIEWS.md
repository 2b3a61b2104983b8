# Reviews

The four bugs below are fixed. So are the return that couldn't be seen, and the swipe and the pinch. README.md gives the other questions as limits.

## 2027-01-09, of commit 74bba2f

I built the site and drove it in Chromium, by keys, mouse and simulated touches. I tried:
- levels 1 to 18 in one sitting, both endings, the list and a race, and the endings after levels 27, 36, 45 and 999
- double clicks and taps on ten buttons in six windows, and keys pressed behind "Start over?"
- two tabs; storage that's blocked, full, or cleared during play; and a browser that's closed or killed
- 6,000 random keys, taps, frames, resizes and reloads, with no panic
- on the rules alone, a catch after each drop of levels 2 to 100. The bot could finish from every one.

### Bugs

**1. If the browser is killed, her latest checkpoints and the ending that she's owed are lost.**
- Input: in a new profile, play levels 1 to 9 in real time, which took 91 seconds. Four seconds after the ninth checkpoint, during the final zoom, kill all of Chromium's processes with SIGKILL, as a crash would. Open the page again in that profile.
- Right answer: the title reads "See the ending". README.md says that progress is saved at each checkpoint, and that an ending she has earned isn't lost before she has seen it.
- What it did: the title read "Continue at 2.2 mm", which is level 7. Three checkpoints and the ending were gone, the oldest of them 27 seconds old, and nothing said so. "Levels" still had the best times of all three.
- The ending was lost in five kills of five. One began from a save at level 9, and in another the kill came 12 seconds after the checkpoint. Closing the browser in the usual way lost nothing.

**2. When a save fails, its notice covers Dash and the down arrow, and takes their touches.**
- Input: block site data in Chromium's settings. On a touch screen of 320 by 568, 390 by 844 or 568 by 320, finish level 1. After level 2's countdown, hold the down arrow and tap Dash, as the advice says.
- Right answer: she dashes down. README.md says that nothing that's shown over a level overlaps in these windows, and the drill is after her.
- What it did: "Your changes couldn't be saved on this device" lay over Dash and the lower part of the pad, and hid Dash altogether at 320 by 568. Neither touch did anything, and the game ran on. The notice stayed until "Dismiss" was tapped, and the same touches then took her to the first drop. Full storage brings the same notice.

### For the owner to decide

- **Should she be shielded as she comes back, or the camera be there first?** The camera stays where she was caught until she's back. On a touch screen of 568 by 320, a catch beside level 9's checkpoint brings her back off the screen. A catch on the way to that level's last drop brought her back at the screen's top edge, and with no key pressed a bit had her again in 0.3 seconds. README.md names such drops only in levels 6 to 9, but levels 17, 26, 27, 38, 39, 43, 69 and 92 have them too.
- **Should an older tab follow the saved progress?** A title that was opened with nothing saved still read "Start" after another tab had reached level 3. "Start over" in one tab was undone at the next checkpoint of another, which saved level 4 with its old time.
- **Should the countdown let a far drop through, as advice does?** At 568 by 320, level 4's countdown covers the only drop that's on the screen, twelve tiles from her.
- **Should R go by its place on the keyboard, as the keys that move her do?** On a Russian layout it doesn't restart a race, and nor does Colemak's R, which is in the place of S. The pause menu has a button for it.

## 2027-01-09, of commit 9bf0263

The code is the same as in the review above, so I looked elsewhere. I drove the built site in Chromium, by keys, mouse and simulated touches, and tried:
- fingers that miss the controls, and then rest, slide, swipe or pinch
- the browser's Back and Forward, also while another tab went deeper. No progress or best time was lost.
- a save that's cut short, the list's search, a race of level 1,000, and M with Shift or Caps Lock
- large text, forced colors, and windows that are smaller than README.md's smallest
- the cost of a frame 1,000 levels down, which is about that of level 2, and ten minutes on level 9's clock, in which memory stayed level
- on the rules alone, levels 101 to 1,000. The bot finished each without a catch, though level 547 only after a wait of 0.1 seconds.

### Bugs

**1. A thumb that misses a control and slides a little turns off the pad, Dash and Pause, while the drill comes on.**
- Input: on a touch screen of 844 by 390, 390 by 844 or 568 by 320, wait out level 2's countdown. With no other finger down, put the right thumb on the sponge just above Jump, and slide it 20 pixels down. Put the left thumb on the down arrow and keep it there. Lift the right thumb, and tap Dash a few times, and then Pause.
- Right answer: she dashes down to the first drop, and the game pauses. That's what happens if the thumb slides only 10 pixels, or if the left thumb lands first. README.md says that Pause acts "whatever other fingers are down".
- What it did: the arrow, Dash and Pause did nothing, although the stray thumb had lifted. In real time at 844 by 390, she stood through over twenty taps of Dash and was caught, with 0 of 4 drops. The controls worked again once every finger had left the screen.

**2. After the browser's Back and Forward, she runs with no key held.**
- Input: come to the game from another page, and start level 1. Hold →, press the mouse's Back button, and let go of →. Go Forward, and press R.
- Right answer: she stands at the start, since no key is down. The game should also come back paused, as it does from another tab.
- What it did: the level was running as soon as the page was back, and after R she ran to the far wall by herself. That lasted until → was pressed and let go again. Level 2 came back unpaused too, with its clock running.

### For the owner to decide

- **Should a swipe or a pinch on the sponge reach the browser during a level?** A swipe of 300 pixels to the right, from just above the pad, left the game for the page before it, though style.css has `overscroll-behavior: none`. At 844 by 390, two thumbs that missed the controls and each slid 40 pixels outward doubled the page's size. That put Dash, Jump and Pause off the screen, and didn't pause the game.
- **Should Resume work while a thumb rests on the pad, as Pause does?** A second finger pauses the game, but its tap on Resume does nothing.
- **Should an arrow that's held as she resumes move her?** Pause, hold →, and press Esc: she stands still. An arrow that's held through a race's R does run her.
- **Should the layout allow for large text, and for a sideways phone's browser bars?** With the browser's text at 24 pixels, over a third of Jump is off a screen of 390 by 844. At 568 by 232, the pad lies over level 2's countdown, and Jump over its advice.
