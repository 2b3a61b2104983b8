# Down Through the Sponge

A platform game on a 2D canvas. The sponge is a square whose middle ninth is drilled away, and then the middle ninth of each piece that's left, and so on. You run and wall-jump inside its holes, and dash through the thin walls that each round of drilling leaves. Gather a level's dewdrops, get into the green checkpoint, and the runner shrinks to a third of her size. After nine levels the camera pulls back to show how small her hiding place is. You can then keep going down, through levels that are worked out from their depth.

| To | Press |
|-|-|
| Run | ← → or A D |
| Jump, or kick off a wall | Space, ↑ or W. Hold it to go higher |
| Dash | X or K, with an arrow to aim it |
| Pause, go back to the level's start, or mute | Esc, R, M |

A phone gets controls for two thumbs. Progress is saved in the browser at each checkpoint.

It's written in Stet, whose pages are experimental, and has been tried only in Chromium.

    stet run --watch    # serves it at http://127.0.0.1:8080, and needs Node 22.15 or later
    stet test           # runs the tests, some of them in Chromium
    stet prove          # proves the claims
    stet release        # writes the site to site/dist

## What the brief left open

- A level is played in one square of the sponge, 81 tiles across, and has one round of drilling, 2.2 seconds in. She can't dash out of that square, and the sponge beyond it is dimmed.
- A wall is thin if it's one or two tiles thick. She has one dash in the air, which comes back when she lands, passes through a wall or gathers a drop.
- A round only opens holes, so it can't hurt her. The danger is the drill that follows her from the second level on, and the bits that are left turning in holes. Neither changes what's solid.
- Being caught sends her back to the level's start. She keeps her drops, and the drilling isn't undone.

## The rules that it keeps

The proofs are about the code in site/src/rules, and say nothing of a call that panics. Nothing that's drawn is proved.

**What's solid follows from the address and the round, at any depth.**
- Proved: the test for solid agrees with the brief's definition, for every address and round. The walls in her square are exactly those that their full addresses give, and no part of her is ever in one. Shrinking leaves the round as it was, and her new room is the same square of the sponge as the checkpoint.
- Only tested: the holes on the screen match their addresses, including a thousand levels down. In a zoom, holes of less than about a pixel fade out.

**Doomed squares are marked before they go.**
- Proved: a place stops being solid only if it was doomed, and only as a level's countdown ends. She's caught only in a block that's being bitten, and a bit or the drill bites only after a warning on that block.
- Only tested: the marks are drawn on just the doomed squares, a warning is drawn in red, and it lasts 0.8 seconds.

**Jumps feel the same at every size.**
- Proved: in each tick, two runners of any sizes who are in the same state, at the same time in their levels and with the same buttons, go to the same place.
- Only tested: how high she jumps and how fast she runs, that this doesn't depend on the frame rate, and that it looks the same on the screen.

It's also proved that a checkpoint counts only when no drops are left. Gathering them is only tested. A bot that changes its buttons five times a second finishes all nine levels without being caught, and a sample of those below. That's a test and not a proof, and no person has tried how hard they are. The sounds haven't been listened to.

## The code

- site/src/rules has the sponge, the runner, the hazards and the levels, in whole numbers. Begin with sponge.stet. promises.stet states the three rules about a whole journey, and story.stet has the maps.
- site/src/picture draws a frame. survey.stet finds the holes that are on the screen.
- In site/src, game.stet adds time, scenes and a camera to the rules, session.stet has the page's state, and app.stet is the page.

The page uses Stet's look, icons, dialog and shortcuts. The keys that are held to move her don't go through widgets/shortcuts, which reports a press but not a release.
