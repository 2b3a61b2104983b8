# Down Through the Sponge

This is a platform game for a web browser, in which you outrun a drill by getting smaller. The sponge is a square whose middle ninth is drilled away, and then the middle ninth of each piece that's left, and so on. You run and wall-jump inside its holes, and dash through the thin walls that the drilling leaves. At each checkpoint the runner shrinks to a third of her size, and after nine levels the camera pulls back to show how small her hiding place is.

## Running it

The game is written in Stet, whose pages are experimental, and it has been tried only in Chromium. You need Stet, and Node 22.15 or later. Run this in the project's folder, and then open http://127.0.0.1:8080.

    stet run --watch

`stet test` runs the tests, many of them in Chromium, and with `--scripts` it also runs the scripts in test/ on the built site. `stet prove` proves the claims, and `stet release` writes the site to site/dist.

## Playing it

Press Start. In each level, gather every dewdrop, stay out of red squares, and then get into the green checkpoint. The first level has no dangers, and tells you which move to try next.

| To | Press |
|-|-|
| Run | ← or →, or A or D |
| Jump, or kick off a wall | Space, Z, ↑ or W, and hold it to go higher |
| Dash | X or K, with an arrow or W, A, S or D to aim it |
| Pause | Esc |
| Go back to the level's start, or restart a race | R |
| Mute | M |

A phone gets a pad of arrows for one thumb, and Jump and Dash for the other.

Going down from one level to the next is called the descent. After the ninth level you can keep going down, through levels that are worked out from their depth. You can also choose "Levels", and race a finished level against the ghost of your best run.

For example, this command opens the page in Chromium, has the tests' bot play the first level by its keys, and reads the banner that follows.

    stet eval site/src/app.stet 'tab = playing_at(0); play(tab, moves_at(0), () => {}); tab.texts(css(".banner"))'

Its answer is `["Now she’s as tall as a goose"]`.

## What must always hold

Each rule below says how much of it is proved, for every input, and how much is only tested. The proofs cover site/src/rules and a little of game.stet, session.stet and descent.stet. It's only tested that the page follows them, in how it reads keys and touches and in all that it draws, says, sounds and saves.

A tick is a hundredth of a second. The drill, or a bit that it has left turning in a hole, bites one square of three tiles by three.

**What's solid follows from a place's address and the round, at any depth.**
- It's proved that the test for solid agrees with SPEC.md's definition, and that the walls around her are those that their addresses give. No part of her is ever in a wall, even as she comes back from a catch. Shrinking leaves the round as it was, and her new room is the same square of the sponge as the checkpoint.
- It's only tested that the holes on the screen match their addresses, in play, through a zoom, and a thousand levels down. The tests read pixels back, mostly in a window of 800 by 600.

**Doomed squares are marked before they go, and every bite has a warning.**
- It's proved that a place stops being solid only if it was doomed, and only as a level's countdown ends. Each level begins with its whole countdown, which doesn't run during a zoom.
- It's proved that she's caught exactly when her middle is in a square that's being bitten. That square was marked, or already being bitten, for all of the 0.8 seconds before. A mark counts up from nothing, and turns into a bite just as it's full.
- It's only tested that marks are drawn on just the doomed squares, in a countdown, after it and on the title. It's also only tested that a bit bites on its own beat, and that a warning is red for its whole 0.8 seconds, even over the checkpoint.

**She gets through thin walls alone, and only by a dash.**
- It's proved that, unless she's sent back, she leaves a hole only during a dash, through a wall of one or two tiles that's next to her.
- It's proved that each dash needs a press of its own. If she's ready, a press starts one in the direction that she aims, and it keeps to that direction and runs out. If she's already touching a thin wall straight ahead, it goes through.
- It's proved that she has one dash, which only dashing spends. It comes back just when she stands on the ground, passes through a wall, gathers a drop or is sent back.
- It's only tested that a dash goes through a thin wall that she meets on the way, how nearly in line she has to be, and that she's soon ready for another.

**The same buttons always play the same way, at every size, and in a race as in the descent.**
- It's proved that two runners of any sizes move just alike, if they start alike, with the same time left until their rounds, and are given the same buttons. That holds until one is caught, reaches her checkpoint, or gathers a drop when the other doesn't.
- It's proved that running, jumping and dashing have the same effect in a race as in the descent, up to the checkpoint, ghost or no ghost.
- How high she jumps and how fast she runs are only tested. It's also only tested that the frame rate makes no difference, that a jump looks the same at every size, and that a race begins in the room that the descent came to.

**A checkpoint needs every dewdrop, and a catch never costs her one or gives her one.**
- It's proved that a drop is gathered only when she's within 0.9 of a tile of it, and never comes back, and that she returns from a catch with just the drops that she had. The checkpoint counts just when she's in it with no drops left, unless she's caught in that same tick.
- It's only tested that the page then shrinks her.

**A catch brings her back at her last dewdrop, and never at one in a bit's square.**
- It's proved that a drop which she gathers becomes her place to come back to, even in the tick of a catch. A drop in a bit's square is gathered as usual, but leaves the earlier place standing. Each level begins with no such place, going back to the start clears it, and nothing else in a level changes it.
- It's proved that 0.7 seconds after a catch she's centered on that place, at rest and with her dash. The drill is nine tiles to its left and four above, and the drilling is kept. With no such place she's standing at the start. Either way it's the very place that the camera was given, which only R changes during a catch.
- It's only tested that a catch is counted, where the drill begins again when she's at the start, and that the view keeps to its rule below. After a catch at any drop of levels 2 to 12, the bot can finish without another.

**A checkpoint that has been saved for two seconds isn't lost, however the browser stops, and nor is an ending before she has seen it.**
- It's proved that no checkpoint makes the saved progress shallower. Saving a ninth one leaves its ending owed, with her time and catches, unless deeper progress is saved. No checkpoint but a deeper one takes an owed ending away, and a closing screen counts as seeing only the ending that has its own place, time and catches.
- It's only tested that the page saves at each checkpoint, and counts an ending as seen just as its closing screen is shown. test/crash.js kills Chromium two seconds after each of those and after "Start over", and finds each one kept. A power cut hasn't been tried.

**A level's best time never gets worse, whatever the tabs do, and its ghost is the very run that set it.**
- It's proved that a level's best is a saved run of that level with the least time, and that a finish is a new best just when it beats every such run that its tab knows of. However out of date that tab is, adding its run under a new key and removing those that it beats makes no best time worse.
- It's proved that a recording counts the same time as its level's clock, and that up to five minutes of buttons are read back just as they were put in.
- It's only tested that each finish is saved for the right level under a new key, with the buttons that she was given, and that the ghost is where she was at every tick. The tests include two tabs that finish in the same frame, and one that hears nothing of the other.

**Racing never changes the descent's saved checkpoint, time or catches, or an ending that's owed.**
- It's proved that a race never comes to a shrink or an ending, and that the descent has no ghost. The page never saves a race's checkpoint, or counts an ending as seen for a race.
- It's only tested that nothing else but "Start over" writes the saved progress.

**No stray finger or notice stops the controls, and nothing that the player has let go of steers her.**
- This is only tested, with Chromium's simulated touches. A long press couldn't be tried, so a right click stands in for it.

**Words never hide each other, or a warning that's near her.**
- This is only tested. In windows of 22 shapes, from 568 by 320 and 320 by 568 up, nothing over a level or a race is cut off or overlaps. Advice, banners and the notice of a failed save keep six tiles from the middle, where she is at rest, and every button can be reached on the two smallest screens.
- In each frame of the bot's play through levels 1 to 4 and 7, each in one to three windows, the tests check which words are see-through. test/glass.js checks that more than half of a red square then shows. Whether the words are still easy to read was judged by eye.

**A tick of the rules never hangs or crashes, whatever was saved.**
- This is proved, until the level's clock runs out after twenty million years. The other proofs say nothing of code that crashes.
- It's only tested that the rest doesn't crash, such as reading a map, working out an endless level and drawing.

## The other rules

These are only tested, except where one says otherwise. A bot that changes its buttons five times a second finishes all nine levels, and a sample of those below, without being caught. No person has tried how hard they are, or listened to the sounds.

### Levels

- A level is played in one square of the sponge, 81 tiles across, and has one round of drilling, 2.2 seconds in. She can't leave that square, since a wall at its rim stops a dash however thin it is, and the sponge beyond is dimmed. The sponge in the distance has no marks, and a round doesn't change it.
- A round only opens holes, so it can't hurt her. The dangers are the bits, and the drill that follows her from the second level on. Neither changes what's solid.
- The clock runs on through a catch. The view stays on the catch for 0.2 seconds, and from 0.4 seconds the place where she'll come back is in the middle of the screen, to within two tiles. She falls if there's no floor under her there.
- In the descent, R takes her to the start, and so does each catch after it until she gathers another drop that counts. If she's caught, it sends the view to the start, and she still waits out the 0.7 seconds.
- A tune plays a note for each 0.3 seconds of the level's clock, so it waits during a zoom or a pause. Mute silences it and every other sound.
- A reload starts the level afresh, with its countdown and all of its drops, and so does leaving it for a race.
- A zoom out follows every ninth checkpoint. It outlines each square that she has been through, labels them one at a time with their true sizes, and ends with a lens on her in her room. Holes and marks of less than about a pixel fade out.

### Controls and words

- A level or a race pauses when its window loses the focus, is hidden, or is left by Back. If the browser brings the page back, it's paused, with its clock where it was and no key or finger held. If the browser loads it afresh, it opens at the title.
- A key that goes down with Ctrl, Alt or Meta held doesn't move her.
- Pause and Mute act as the finger that pressed them lifts, whatever other fingers are down, unless it has slid off first.
- During a level or a race, a finger that lands outside the controls does nothing, however it moves, and the browser opens no context menu. Menus and the list can be scrolled and zoomed, and a zoom is undone as play goes on.
- In a large window the countdown is at the top and the advice at the bottom. In a smaller or very wide one they're at the two sides, or both at the top if it's upright.
- Words and controls lose their dark back while something that's near her is behind them. That means a warning, a bit, a drop or the checkpoint within six tiles of her, or of the place where she'll come back while she's caught. The badge that points to a goal off the screen counts too. Advice does it for any of these, however far from her.

### What's saved

- From the moment she reaches a ninth checkpoint she's owed its ending, until the closing screen has been shown, whether the zoom ran out or was skipped. While it's owed, the title's main button reads "See the ending" in every tab, and plays the whole zoom. Starting over forgets it. If two tabs reach the same ninth checkpoint, the later one's ending is owed.
- The title follows the saved progress, whether a crash gave it back or another tab saved it, and is right within a second of opening. A dive during that first second follows it too, since it could have begun from an older save. If it's paused it stays so, and if the save owes an ending it goes back to the title.
- A save from an earlier version opens, and stands until this version first saves.
- Each save is checked as it's read. Progress is ignored unless its room is a real hole of the sponge. A best that fails its checksum is ignored, and costs nothing else.
- As soon as a save of progress, a best time or Mute fails, because storage is blocked or full, a line along the bottom of the screen says so. It keeps to the rules for other words, takes no touches, and menus make room for it. It has no button, and stays until a later save of the same thing works, or the page is reloaded.

### Best times and races

- A level's time runs from the start of its countdown until she reaches the checkpoint, and leaves out pauses and zooms.
- Every finish, in the descent or a race, is compared with the level's best, and an equal time leaves the earlier run standing. A new best is saved at that moment, for all tabs, and starting over keeps it.
- "Levels" is on the title, the closing screen and the pause menu, unless there are none to list. It's proved that the list has just the levels that have a best time or come before the saved checkpoint, once each and in order. The arrows, Home, End and the page keys move among its rows, and with more than nine it has a search. Closing it goes back to where it was opened.
- Choosing a row zooms in on that level and races it. A race shows its own time and the best, and no advice, not even when she's caught. R, "Restart the race" and "Race again" begin it afresh with no zoom. Its pause menu has "Leave the race" in place of "Start over", and that or a reload goes to the title.
- A race's result compares her time with the best at that moment, which another tab may have set since the race began. A jump or a dash that's pressed as she finishes doesn't dismiss it. Space presses its buttons only if it goes down 0.8 seconds or more after the finish, and the result is placed clear of the thumbs' controls.
- The ghost repeats the run that was the best as the race began, with its catches and returns. It's silent, touches nothing, and is drawn behind her and every warning. It vanishes at the checkpoint, after the tenth of a second in which it passes through the last wall, and is hidden once she has finished. A best of over five minutes has no ghost.
- The ghost of a best that was set when every catch sent her to the start goes back to the start, as she did. The test of this has one such run.

## Limits

- Nothing shields her as she comes back. A few drops in levels 6 to 9, and in some deeper ones, hang above a bit, so she may get less than a whole warning to steer or dash away.
- Resume works only once other fingers have lifted.
- An arrow that's held through a pause has to be pressed again.
- R goes by its letter, and not by its place on the keyboard.
- The countdown can cover a far drop.
- Another open tab can undo "Start over", at its next checkpoint.
- Large text, or a window under 320 pixels, can crowd the controls.
- Progress outlasts a crash by a copy in IndexedDB. If that alone is full, progress is saved without the copy, and the notice comes only with a best time.

## The code

- site/src/rules has the sponge, the runner, the hazards and the levels, in whole numbers. Begin with sponge.stet. promises.stet states the main rules about a whole journey, and story.stet has the maps.
- site/src/game.stet adds frames and scenes to the rules, and site/src/picture draws a frame. camera.stet decides what's in view, and survey.stet finds the holes that are there.
- site/src/app.stet is the page. session.stet has the game that's on it, held.stet the keys and fingers, menus.stet the open menus, and race.stet begins and ends a race. descent.stet saves the progress, and records.stet the best runs.
- A run is saved as its buttons, so a change to how she moves, or to a level, sends the saved ghosts astray unless ghost.stet keeps to the older rule. For catches it does, and a mark at the end of a run's steps says which rule the run was made under.
- Tests sit beside the code that they check, and share the steps in site/src/helpers. The scripts in test/ do what a page test can't, such as killing the browser or hearing a note.

The page uses Stet's look, icons, dialog, shortcuts, data table and list keys. The keys that are held to move her don't go through widgets/shortcuts, which reports a press but not a release. The notice of a failed save isn't Stet's own or a toast from widgets/toasts, since those lie over the page and take its touches.
