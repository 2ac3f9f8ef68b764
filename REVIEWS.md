# Reviews

## 2027-01-08, of b96e06b

**No bug found.**

### What was tried

- 300 games of random picks, bites, calls and misses, at all three places and from random bellies and reserves. At every step the belly, the reserve and its cue matched a model written from the ticket. Every dusk read back as it was saved, and no leaving fish's eye came back into the picture.
- In Chromium, in real time: the ticket's case 5 with a reload and a second tab, the reserve moving, pausing and muting by key and by button, and the last evening. Dusk was opened in 24 window sizes, and pictures were looked at from 320×568 and 568×260 up.
- Two tabs on the same day, storage that fills up during a game or before a new one (the page says that it couldn't save), a save cut short, and 12 runs of 120 random clicks, keys and reloads.

Sound and other browsers weren't tried.

### For the owner to decide

Each of these lies in a gap that README.md names, and could hurt a player. The worst is first.

1. **A place that nobody could survive may have no warning, and the page may then blame the player's speed.**
   - Bite all that you can, with day 2 in the Grotto (`players.play(0, :greedy, 60, days: 2)` on that route). Dusk has 39% and 20% in reserve, and the Coral Head's card has 3 clients, 30% and a burn of 125%, with no warning. Belly, reserve, every parasite and every bite come to 129%. But a client leaves at its last parasite or its last bite, so no play has more than 123%. All 60 such games that were tried came to a card like this.
   - Start day 3 at the Sandbar with exactly 1%. The card doesn't warn, and you starve after 0.43 s, before the first client can be nipped.
   - With a third of 1%, in a save that was set by hand, no card warns and you starve as quickly at all three places. Each time the page says "Quicker picking might have saved you", and offers another try at a game that's already lost. None of about 430 honest games came to a dusk that low.
2. **On an upright phone, a double tap on a parasite bites if the finger slips by 10 pixels.** A repeat has to be within 30 units, which is 9 pixels on a screen that's 390 wide, and slime can be 14 pixels from a parasite. With seed 7, 3 s into day 1, tap the parasite that's nearest to slime, and a quarter of a second later tap 10 pixels toward the slime. That's a bite, and it was witnessed. At 8 pixels it's safe.
3. **A save that can't be read is dropped without a word.** With its last 20 characters cut off, the page offered "Open the station" as if to a newcomer, and the best score went from 700 to 0. The browser keeps the text under `cleaning-station.unread`, but the page doesn't say so.
4. **If two tabs reach dusk at the same instant, one day replaces the other, and neither tab says so.** One showed its own dusk, with 5%, and then the other's, with 43%. This took two windows that were both forced to keep the focus, so a player is unlikely to meet it. Three seconds apart, the first counts and the second is told.

## 2027-01-08, of fc78e84

The code is the same as in the review above, so this one looked elsewhere. **It found two bugs,** and neither harms a saved game.

### Bugs

1. **After the browser resets its graphics, the rocks vanish and the reef smears for the rest of the day.**
   - Input: in Chromium with an accelerated canvas, start a day, and a few seconds in, make the GPU process restart. That happened here by DevTools' `Browser.crashGpuProcess`, with the flags `--use-angle=swiftshader --enable-unsafe-swiftshader --ignore-gpu-blocklist --enable-gpu`. A player would meet it when a graphics driver resets. The canvas gets `contextlost` and then `contextrestored`, and the game goes on.
   - Right: the same picture as before. The player has to see the rocks, shoals and beams to know who's watching.
   - Seen, in the Grotto and at the Coral Head: the backdrop and every rock are gone, though the rocks still block views. Nothing is erased between frames. Each shoal leaves a wall of fish that blocks nothing, beams and open eyes stay where they once were, and the client's name can't be read. It's the same if the reset comes during a pause. The next try at the day is drawn properly, and a reload loses the day so far.
   - A reset at dusk leaves the map, the flashback and the three cards' pictures blank.
2. **The pause screen says of the Coral Head that "rocks hide you from the lower berths", but the lowest berth on the left sees about half of all bites.**
   - Input: with seed 8, in a window of 1280 by 720, click Gus's slime at (587, 368), 8 s into day 1. Dot is waiting at the lowest berth on the left.
   - Right: by the pause screen, Dot sees nothing. Or else the pause screen shouldn't promise that.
   - Seen: Dot loses 5 and shuns you. The beams do show that Dot can see, so this misleads only a player who trusts the help.
   - Over all twelve fish and five tides, and without the shoals, that berth sees 51% of slime patches, and the station's middle 42% of the time. The lowest on the right sees under 1%, and never the middle.

### What else was tried

- In Chromium: storage that's blocked altogether (the page says so, and plays on), saves written by the code of 0d88282 and 5e73122, going away and back in the history while the save changes, and another tab's save while "New game" is asking.
- The map's trust at all 37 moments of a game in three places, against a model with its own geometry. Sorting tomorrow's line, zooming the map, and dusk by the keyboard alone.
- What lies under a button once it's pressed, in 20 window sizes. "Start over" never lay under "New game", nor "Play again" under "Continue your game". A double click on "Start day" didn't pause, and a double tap on "Cancel" didn't start the day.
- On an emulated phone: turning it during a day, scrolling over the map, and going from a fish's story to a moment.
- The Grotto's rocks do hide the station's middle from five berths, and over 99% of slime patches. A bite's notes start, and muting stops new ones. Memory stayed at about 4 MB while the title played for 80 s on a sped-up clock.

Too small to count: if a visitor is sent off on its way to the station, the flashback can draw it over a witness, so that it seems to have that witness's name. P doesn't pause on a Russian keyboard layout, though the button does.

Nobody listened to the sounds, and other browsers weren't tried.
