# Down Through the Sponge

A platform game on a 2D canvas. The sponge is a square whose middle ninth is drilled away, and then the middle ninth of each piece that's left, and so on. You run and wall-jump inside its holes, and dash through the thin walls that each round of drilling leaves. Gather a level's dewdrops, get into the green checkpoint, and the runner shrinks to a third of her size. After nine levels the camera pulls back to show how small her hiding place is. You can then keep going down, through levels that are worked out from their depth, or race a finished level against the ghost of your best run.

| To | Press |
|-|-|
| Run | ← → or A D |
| Jump, or kick off a wall | Space, ↑ or W. Hold it to go higher |
| Dash | X or K, with an arrow to aim it |
| Pause, go back to the level's start (or restart a race), or mute | Esc, R, M |

A phone gets controls for two thumbs. Pause and Mute act as the finger that pressed them lifts, whatever other fingers are down, unless it has slid off first. During a level or a race, a finger that lands outside the controls does nothing, however it moves, and the browser opens no context menu. Menus and the list scroll and zoom as any page does, and a zoom is undone as play goes on.

A level or a race pauses when its window loses the focus, is hidden, or is left by Back. If the browser brings the page back, it's paused, with its clock where it was and no key or finger held. If the browser loads it afresh, it opens at the title.

These must always hold:
- No stray finger or notice stops the controls, and nothing that the player has let go of steers her.
- The same buttons always play the same way, so every saved ghost repeats its run.

It's written in Stet, whose pages are experimental, and has been tried only in Chromium.

    stet run --watch    # serves it at http://127.0.0.1:8080, and needs Node 22.15 or later
    stet test           # runs the tests, some of them in Chromium
                        # with --scripts, it runs the scripts in test/ on the built site too
    stet prove          # proves the claims
    stet release        # writes the site to site/dist

## What the brief left open

- A level is played in one square of the sponge, 81 tiles across, and has one round of drilling, 2.2 seconds in. She can't dash out of that square, and the sponge beyond it is dimmed.
- A wall is thin if it's one or two tiles thick. A wall at the rim of her square stops a dash, however thin it is. She has one dash in the air, which comes back when she lands, passes through a wall or gathers a drop.
- A round only opens holes, so it can't hurt her. The danger is the drill that follows her from the second level on, and the bits that are left turning in holes. Neither changes what's solid.
- A reload starts the level afresh, from its countdown and with all of its drops to gather, since levels are short.
- From the moment she reaches a ninth checkpoint she's owed its ending, until the closing screen has been shown, whether the zoom ran out or was skipped. While it's owed, the title's main button reads "See the ending" in every tab, and plays the whole zoom. Starting over forgets it, and so does a deeper checkpoint in another tab. If two tabs reach the same ninth checkpoint, the later one's ending is owed, with its time and catches.
- In a large window the countdown is at the top and the advice at the bottom. In a smaller or very wide one they're at the two sides, or both at the top if it's upright.
- Words and controls lose their dark back while a warning, a bit, a drop or the checkpoint that's within six tiles of her is behind them. They do the same for the badge that points to a goal off the screen. Advice does it for any of these, however far from her.

## After a catch

- She comes back after 0.7 seconds, at the drop that she gathered most recently in this level, in the descent and in races alike. She's centered on where it was, at rest and with her dash, and falls if there's no floor under her. The drill starts again nine tiles to the left of that drop and four above it.
- A drop in a bit's own square is gathered as usual, but leaves the earlier place standing. A drop that's gathered in the very tick of a catch counts.
- With no such drop, she comes back at the level's start. A new level, a reload and a restarted race each begin with none.
- R in the descent takes her to the start, and so does every catch after it, until she gathers another drop that counts. If it's pressed while she's caught, she waits out the 0.7 seconds and then comes back at the start.
- The view stays on the catch for 0.2 seconds. From 0.4 seconds until she's back, the place where she'll come back is in the middle of the screen, and R sends the view to the start. While she's caught, what's within six tiles of that place counts as near her.
- The catch is counted, the clock runs, and the drilling isn't undone.
- Nothing shields her as she comes back. A few drops in levels 6 to 9 hang above a bit, which she has to steer or dash away from.

These must always hold:
- She never comes back inside a wall, or at a drop in a bit's square.
- Coming back never costs her a dewdrop, and never gives her one.

## What's saved

- Progress is saved in the browser at each checkpoint. A checkpoint, an owed ending, a seen ending and "Start over" each outlast a crash that comes two seconds or more afterwards, and the title is right within a second of opening.
- The title follows the saved progress, whether a crash gave it back or another tab saved it. So does a dive during the title's first second, which could have begun from an older save.
- A save from an earlier version opens, and stands until this version first saves.
- As soon as a save of progress, a best time or Mute fails, because storage is blocked or full, a line along the bottom of the screen says so. It keeps to the rules for other words over a level, takes no touches, and menus make room for it. It has no button, and stays until a later save of the same thing works, or the page is reloaded.

This must always hold:
- A checkpoint or an ending that has been saved for two seconds isn't lost, however the browser stops.

## Best times and races

"The descent" is the game itself, from one level down to the next.

- A level's time runs from the start of its countdown until she reaches the checkpoint. Being caught counts, but pauses and zooms don't.
- Every finish, in the descent or a race, is compared with the level's best, and only a lower time replaces it. It's saved at that moment, for all tabs, and starting over keeps it. A damaged record is ignored, and costs nothing else.
- "Levels", on the title, the closing screen and the pause menu, lists each level that has a best time or comes before the saved checkpoint. With none, there's no button. Closing the list goes back to where it was opened. The arrows, Home, End and the page keys move among its rows, and with more than nine it has a search.
- Choosing a row zooms in on that level, just as it was in the descent, and races it. A descent's level that's left for a race starts afresh next time.
- A race shows its own time and the best, and no advice, not even when she's caught. Its pause menu has "Leave the race" in place of "Start over". R, "Restart the race" and "Race again" begin it afresh with no zoom. "Leave the race" and a reload go to the title.
- At the checkpoint she doesn't shrink. The result compares her time with the best at that moment, which another tab may have set since the race began. A jump or a dash that's pressed as she finishes doesn't dismiss it: Space presses its buttons only if it goes down 0.8 seconds or more after the finish, and it's placed clear of the thumbs' controls.
- The ghost repeats the run that was the best as the race began, with its catches and returns, and vanishes at the checkpoint, after the tenth of a second in which it's drawn passing through the last wall. It's hidden once she has finished. It's silent, touches nothing, and is drawn behind her and every warning. A best of over five minutes has no ghost.
- A best that was set when every catch sent her to the start still stands, and its ghost goes back to the start, as she did.

These must always hold:
- A level's best time never gets worse, whatever the tabs do, and its ghost is the very run that set it.
- Racing never changes the descent: its saved checkpoint, time and catches, or an ending that's owed.
- With the same buttons, a level plays just the same in a race as in the descent, ghost or no ghost.

## Limits

- Resume needs other fingers lifted.
- An arrow that's held through a pause needs pressing again.
- R goes by its letter, and not by its place on the keyboard.
- The countdown can cover a far drop.
- Another open tab can undo "Start over", at its next checkpoint.
- Large text, or a window under 320 pixels, can crowd the controls.
- Progress outlasts a crash by a copy in IndexedDB. If that alone is full, progress is saved without the copy, and the notice comes only with a best time.

## The rules that it keeps

The proofs are about the game's rules: the code in site/src/rules, and a little of game.stet and session.stet. Except where it says so below, it's only tested that the page follows those rules, in how it reads keys and touches, in all that it draws or says, and in what it saves.

A tick is a hundredth of a second. A bit or the drill bites one block of three tiles by three, which is its square. The tests of the picture read pixels back from Chromium, mostly in a window of 800 by 600. The holes and their marks are also read in a large window and on a phone.

**What's solid follows from the address and the round, at any depth.**
- Proved: the test for solid agrees with the brief's definition, for every address and round. The walls in her square are exactly those that their full addresses give, and no part of her is ever in one. Shrinking leaves the round as it was, and her new room is the same square of the sponge as the checkpoint.
- Only tested: the holes on the screen match their addresses, in play, all through a zoom, and a thousand levels down. In a zoom, holes of less than about a pixel fade out.
- Checked at run time: saved progress is ignored unless its room is a real hole of the sponge.

**Doomed squares are marked before they go.**
- Proved: a place stops being solid only if it was doomed, and only as a level's countdown ends. Each level begins with its whole countdown, and that doesn't run during a zoom.
- Proved: she's caught exactly when her middle is in a block that's being bitten. That block was marked, or already being bitten, for all of the 0.8 seconds before. A mark counts up from nothing, and turns into a bite just as it's full. She may get less warning than that herself, since she can come back from a catch just above a bit that's biting.
- Only tested: the marks are drawn on just the doomed squares, both the large ones in a countdown and the small ones after it, and in each round that the title replays. A round doesn't change the dim sponge in the distance, which has no marks. A bit's warning and the drill's are drawn in red for the whole 0.8 seconds, even over the checkpoint. Which beat a bit bites on is only tested too. Marks of less than about a pixel fade out, as holes do.

**She gets through thin walls alone, and only by a dash.**
- Proved: unless she comes back from a catch or goes back to the start, she leaves a hole only during a dash, and only through a wall of one or two tiles that's next to her.
- Proved: each dash needs a press of its own. If she's ready to dash, a press starts one in the direction that she aims. It keeps to that direction and runs out. If she's already touching a thin wall straight ahead, it goes through.
- Proved: she has one dash, and only dashing spends it. It comes back just when she stands on the ground, passes through a wall, gathers a drop or is sent back.
- Only tested: that a dash goes through a thin wall that she meets on the way, how nearly in line with the wall she has to be, and that she's soon ready for another dash.

**Jumps feel the same at every size.**
- Proved: two runners of any sizes move just alike, tick for tick, if they start alike and are given the same buttons. They have to start in the same place in their squares, with the same time left until their rounds. It holds until one is caught, reaches her checkpoint, or gathers a drop when the other doesn't, since a drop gives a dash back.
- Only tested: how high she jumps and how fast she runs, that this doesn't depend on the frame rate, and that it looks the same on the screen.

**A final zoom outward shows how tiny the last hiding place was.**
- Only tested: the zoom follows every ninth checkpoint. It outlines each square that she has been through, labels them one at a time with their true sizes, and ends with a lens on her in her room. Each label is worked out to come onto the screen clear of the others, in windows of 64 shapes. In one window, the words of the ten labels after level 9 are read back from the canvas.

**An ending that she has earned isn't lost before she has seen it.**
- Proved: saving a ninth checkpoint leaves its ending owed, with her time and catches, unless deeper progress is saved. No checkpoint makes the saved progress shallower, and only a deeper one takes an owed ending away. A closing screen counts as seeing only the ending that has its own place, time and catches.
- Only tested: that the page saves at the checkpoint, and counts the ending as seen just as the closing screen is shown. The title's offer, starting over, and opening older saves are only tested too.
- Only tested: test/crash.js kills Chromium two seconds after a checkpoint, a ninth checkpoint, a closing screen and "Start over", and finds each one kept. A power cut hasn't been tried.

**Words never hide each other, or a warning that's near her.**
- Only tested: in windows of 22 shapes from 568 by 320 and 320 by 568 up, with and without a touch screen, nothing that's shown over a level is cut off or overlaps. Every piece of advice and each banner keeps six tiles from the middle, where she is at rest.
- Only tested: in each frame of a bot's play through levels 2, 3 and 7 on those two smallest screens, and level 4 on the sideways one, whatever is over something near her is see-through. test/glass.js reads the screen itself, and checks that more than half of a red square then shows. Whether the words are still easy to read was judged by eye.
- Only tested: advice is see-through over such things at any distance, in each frame of levels 1, 2 and 4, each in one window.
- Only tested: the notice of a failed save is among the words in those plays. In the 22 windows it's whole, keeps six tiles from the middle, and overlaps no words, control or menu, on any screen. test/blocked.js has it with site data blocked, and the other tests with full storage.

**A best time never gets worse, and its ghost is the run that set it.**
- Proved: a level's best is a saved run of that level with the least time. A finish is a new best just when it's faster than every run of its level that its tab knows of. However out of date that tab is, adding its run and removing the ones that it beats makes no level's best time worse.
- Proved: the recording of a run counts the same time as its level's clock. If the run took up to five minutes, the buttons that are read back from it are the ones that were put in. A longer one keeps only its time.
- Proved: the list has just the levels that have a time or come before the checkpoint, once each and in order.
- Only tested: that the buttons which are recorded are the ones she was given, that each finish is saved for the right level, and that the ghost is where she was at every tick. So are the earlier of two equal runs staying the best, two tabs that finish in the same frame, full storage, the result's words, and the ghost's look.
- Checked at run time: a run's level, time and buttons are one record with a checksum, and a record that fails it is ignored.

**Racing never changes the descent, and plays just as it does.**
- Proved: a race never comes to a shrink or an ending, and the descent has no ghost. The page never saves a checkpoint or counts an ending as seen during a race. That nothing else but "Start over" writes the saved progress is only tested.
- Proved: up to the checkpoint, the same running, jumping and dashing have the same effect in a race as in the descent, ghost or no ghost. R differs, since it begins a race afresh.
- Only tested: a race begins in the hideout that the descent came to, and a restart begins it afresh. Nothing over a race overlaps in the 22 windows, and every button can be reached on the two smallest screens.

**A catch brings her back at her last dewdrop.**
- Proved: a drop that she gathers becomes her place to come back to, even in the tick of a catch, unless it's in a bit's square. Going back to the start clears that place, nothing else in a level's own rules changes it, and each level begins with none. It's always one of the level's drops, and never in a bit's square.
- Proved: 0.7 seconds after a catch she's centered on that place, at rest and with her dash, and the drill is nine tiles to its left and four above. With no such place she's standing at the start. Either way no part of her is in a wall, she has just the drops that she had, and the drilling is kept.
- Proved: the place that the rules give the camera stays the same through a catch unless R is pressed, and is the very place where she comes back.
- Only tested: that the view shows the catch, and is within two tiles of that place from 0.4 seconds on. That's tried on catches all over levels 2 to 12, at several frame rates and with R.
- Only tested: that a catch is counted, where the drill starts again when she's at the start, and that the descent, a race, a reload and R all keep to these rules. After a catch at any drop of levels 2 to 12, the bot can finish without another.
- Only tested: the ghost of a best from before this rule goes back to the start, as she did. The test has one such run.

**The rest.**
- Proved: a drop is gathered only when she's within 0.9 of a tile of it, and never comes back. The checkpoint counts just when she's in it with no drops left, unless she's caught in that same tick. It's only tested that the page shrinks her at a checkpoint, and saves.
- Only tested: Pause and Mute act once for a finger, a click or a key, whatever other fingers are down. The touches are Chromium's simulated ones.
- Only tested: a finger that misses the controls does nothing, in each part of a level and a race, and menus still scroll. test/gestures.js swipes and pinches. A long press couldn't be tried, so a right click stands in for it.
- Only tested: test/back.js leaves a level and a race by Back, with a key or a finger down, and finds each paused with nothing held.
- Proved: a tick of the rules never hangs or crashes, whatever was saved, until the level's clock runs out after twenty million years. The other proofs say nothing of code that crashes. It's only tested that the rest doesn't, such as reading a map, working out an endless level and drawing.
- Only tested: a bot that changes its buttons five times a second finishes all nine levels without being caught, and a sample of those below. No person has tried how hard they are, and the sounds haven't been listened to.

## The code

- site/src/rules has the sponge, the runner, the hazards and the levels, in whole numbers. Begin with sponge.stet. promises.stet states the main rules about a whole journey, progress.stet says what's saved of the descent, and story.stet has the maps. recording.stet and bests.stet have the saved runs.
- site/src/picture draws a frame. survey.stet finds the holes that are on the screen.
- In site/src, game.stet adds time, scenes and a camera to the rules, session.stet has the page's state, and app.stet is the page. glass.stet makes words see-through, over the places that picture/sights.stet lists. notice.stet says when a save has failed.
- records.stet keeps the runs, in IndexedDB. ghost.stet replays one, levels.stet is the list, and result.stet ends a race. A run is saved as its buttons, so a change to how she moves, or to a level, sends the saved ghosts astray unless the ghost keeps to the older rule. For catches it does, and a mark at the end of a run's steps says which rule the run was made under.

The page uses Stet's look, icons, dialog, shortcuts, data table and list keys. The keys that are held to move her don't go through widgets/shortcuts, which reports a press but not a release. The notice of a failed save isn't Stet's own or a toast from widgets/toasts, since those lie over the page and take its touches.
