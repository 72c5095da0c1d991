# Reviews

## 2027-01-09, at d07c4f1

Two bugs, both of which need unlucky timing. Neither is fixed. The steps are at Sandy Lagoon, and
tosses are straight up with no spin unless they say otherwise. "Visit 2" is the return to a reef
that was grown from tile 2 at 5.4 m, tile 1 at 4.0 m and tile 6 at 14.8 m.

### Bugs

**1. Return can go to a reef that's no longer the kept one, and the kept reef is then lost.**

- Input: with nothing saved, in tab A toss tile 2 from 5.4 m, and choose Grow now, Skip to the end
  and Return. Leave "Leave this dive?" open. In tab B, toss tile 2 from 5.4 m, tile 1 from 4.0 m and
  tile 6 from 14.8 m, and grow the reef. Sites now shows "Visit 1, 140 cm". In tab A, choose Leave.
- Right answer: visit 2 of the 140 cm reef, with two colonies planted out and one that stayed.
  README.md says "Return always goes to the kept reef", whichever tab grew it.
- What it did: it opened visit 2 of the 50 cm reef that had already been replaced, with "One colony
  was planted out and none stayed." After tossing tile 2 from 3.6 m and growing, Sites showed
  "Visit 2, 100 cm". The 140 cm reef was gone, with no warning.

**2. The dive's end takes the keyboard's focus off the offer, so Enter grows the reef unmoved.**

- Input: on visit 2, toss all seven tiles from 18.0 m. While the last are sinking, tab to "Move table
  coral to slot 3". Press Enter just after the last tile lands.
- Right answer: the move is made, and growing then scores 50 cm for a reef of 190 cm. The offer is
  still there and the player had chosen it. The ticket says that it works by keyboard, with tiles
  sinking or the crate empty.
- What it did: the focus jumped to "Grow the reef", and Enter grew it, for 40 cm and a kept reef of
  180 cm. There's no "Back to the boat" then, so the move can be had only by replaying the whole dive.

### For the owner to decide

These are as README.md or the last closing note describes them, but could cost a player something.

- **An offer can lower the final score.** On visit 2, plant tile 1 from 10.0 m and tile 6 from 14.8 m.
  Toss tile 7 from 8.0 m with a spin of 1 to the right. While it sinks, the offer is slot 4, for
  "50 cm, not 40". Taking it loses tile 7, and the tally ends at 150 cm. Ignoring it gives 190.
  Should the offer warn of that, or leave the slot alone?
- **A diver passes over a tile in reach, beside an empty slot.** On visit 2, plant tile 2 from 3.6 m,
  lose tile 6 from 3.0 m, and make the move. Slot 1 is then empty, and tile 6 stays lost. SPEC.md says
  that divers tie on whatever lands within reach. Should the move bring it back?
- **A dive in one tab can replace a larger reef from another.** A later visit always wins, even if it
  began from a reef that has since been replaced. Mending bug 1 won't stop that for a dive that's
  already under way. Should the player be warned?
- **A reef that couldn't be saved is still called "the kept one".** A notice does say that the save
  failed, and the browser asks before a reload. The earlier reef is intact afterward.
- **At 568 by 320 the closing scene can show no buttons, slider or table without a scroll.** That's so
  at The Drop-off when the reef isn't kept. The ticket asked only about 320 by 568.

### What else was tried, with nothing found

All but the last were in Chromium, on the built page. Touch was emulated, and no screen reader was used.

- 186 random visits with 116 moves, at all five sites and with reloads. Forecasts, offers, marks,
  scores and colonies all matched a separate model that was written from README.md.
- Some 200 windows from the smallest to 2560 by 1440, at every site with an offer showing, by mouse
  and by touch. No label was covered or cut off, and the sea, Toss and the offer stayed in view.
- A double click on the offer, Enter held on Toss, keys behind each dialog, a drag that ends outside
  the sea, and the order and timing of the news around a move.
- A frozen tab, going back to the page, restarting the browser, records that were cut short or didn't
  fit their site, and a reef of 8,000 colonies on visit 1,235.
- 177,660 paths: every shape, angle and spin, from the mooring and both ends of the lane, at every
  site and tide. All of them ended.

## 2027-01-09, a second review, at 59e734f

This one looked where the first didn't, and the code is the same. It found three more bugs, and none
of them harms a saved reef or score. None is fixed. The steps follow the same conventions as above.

### Bugs

**1. When the offer goes by itself, Toss jumps to where Spin was, and a click there wastes a tile.**

- Input: on visit 2, at 1280 by 760, plant tile 1 from 10.0 m. Toss tile 7 from 8.0 m with a spin of
  1 to the right. While it sinks, pick tile 2 and point at the middle of the Spin slider. Click just
  after tile 7 lands, which was a tenth of a second after in this trial.
- Right answer: the spin goes back to none, and tile 2 stays aboard, as it does if the click comes a
  moment sooner. The player was aiming, which they may do while a tile sinks, and a toss is final.
- What it did: the offer went, and the controls moved up by 56 pixels. The click fell on Toss, and
  the news said "Staghorn landed out of the divers’ reach." A tap at 390 by 844 did the same.
- A milder case: at 1280 by 760, fill every slot and grow the reef. A click on the middle of "Skip to
  the end", just as the summers end, falls on Return. The report is gone, but the reef is kept.

**2. With the browser's font size raised, a frame's depth is cut off in small supported windows.**

- Input: set Chromium's font size to Large (20 px) or Very large (24 px), and open Harbor Channel.
- Right answer: the middle frame's "8.2 m" is whole. README.md says "Every slot's depth is always in
  view", and that no label in a supported window covers another or is cut off.
- What it did: at Large, the figure's lower part is cut off at 568 by 320 and 320 by 568. At Very
  large it's cut at 390 by 844 and 844 by 390 too, and wholly out of sight at 568 by 320. There the
  slots' light labels also overlap by 10 pixels. At 1280 by 760 all is well.

**3. If the browser's graphics process restarts, the crate's pictures go blank and stay so.**

- Input: open the game, and have Chromium restart its GPU process, as it does after a graphics fault.
  This trial used the DevTools command `Browser.crashGpuProcess`.
- Right answer: the pictures come back, as the sea does. They're all that shows a sighted player
  which coral is on each tile in the crate.
- What it did: the sea came back, but all seven tiles showed only a word such as "Disc" or "Slab".
  "Start over" didn't mend them. Going to another site did, but that clears the dive away.

### For the owner to decide

- **Only the first failed save gets a notice.** Block site data, grow a reef and dismiss the notice.
  Each larger or later reef then says "It’s the kept one" with no notice, though none is saved. The
  browser does still ask before a reload. Should the report say that the reef isn't saved?
- **That notice covers Toss** at 320 by 568 and 568 by 320, until it's dismissed.
- **The keys aren't there for everyone.** On a Russian layout the D key doesn't move the boat. In a
  window 700 pixels wide, "How to play" lists no keys, though README.md says that it does. The
  sliders do the same jobs.

### What else was tried, with nothing found

All were in Chromium, on the built page. Touch was emulated, and no screen reader was used.

- 98 dives at all five sites, with the whole crate tossed in quick succession at one frame. A diver
  had several tiles to choose from 125 times. Every tile's fate and every slot's coral matched a
  separate model of the divers, which used the game's own formulas for a tile's path.
- Some 5,500 random clicks, taps, keys, drags and resizes, with no panic or error.
- Double clicks and taps on "Skip to the end", "Back to the boat", Return and "Next site".
- Sliders mixed with keys and drags, Caps Lock, keys after the focused button has gone, and a dive
  that ends behind each dialog.
- A second finger, a canceled touch, and turning the phone during a drag.
- Clearing site data during play, damaged scores from earlier versions, Mute from another tab, and a
  reload right after "Grow the reef". The browser asks if that save hasn't finished.
- High-contrast colors, and a long piece of news in eight phone windows.
