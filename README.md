# Flutter Down to the Reef

This is a game about planting a coral reef, and it runs in a web page. You toss cuttings from a
boat, each on a flat tile that rocks, tumbles or glides down through the currents. Divers tie on
whatever lands within reach, and then you watch the reef grow through five summers. The aim is to
get each coral to the depth and light that it likes. There are five sites, in murkier and murkier
water. Each keeps its reef, and you can return to tend it.

## Run it

The game is written in Stet, whose pages are experimental, and it has been tried only in Chromium.
With Stet and Node 22.15 or later, run this in the project's folder, and open http://127.0.0.1:8080.

    stet run --watch

`stet prove` proves the claims, and `stet test` runs the tests, which need Chromium and take about
ten minutes. `stet release` writes the site to site/dist.

## Play a first dive

The game opens at Sandy Lagoon. These steps are for a browser that has no reef saved yet.

1. Pick the second tile in the crate, a staghorn on a slab. Each empty slot now shows how many
   centimeters that coral would grow there, and the best are gold.
2. Set the Boat slider to 5.4 m and the Angle slider to "straight up". The arrow keys move a slider
   one step at a time. The dots show the path that the tile will take.
3. Choose Toss. A diver fetches the tile, and the news says "Staghorn tied on at 3.9 m in full sun:
   just right. It will grow 50 cm."
4. Toss the first tile from 4.0 m, and then the sixth from 14.8 m. Once they're tied, the panel says
   "3 of 5 slots filled, for 140 cm".
5. Choose "Grow now", and watch the summers pass. You earn one star, and the report says "The whole
   reef is 140 cm. It’s the kept one."
6. Choose Return, and then Leave. Visit 2 begins with "Two colonies were planted out and one
   stayed." A green button offers to move the one that stayed to a better slot.

A perfect dive here grows 250 cm. A disc rocks, a slab drops, a slat tumbles toward its spin, and a
wing glides. You can also drag the sea to move the boat, and drag the knob to set the angle. "How to
play" lists the keys.

## What's proved

The proofs cover who ties which tile where, what the news tells, how much corals grow, which reef is
kept, and the move. They hold for every input to the code in site/src/rules, with three gaps:

- They stop at the rules. What the page hands to them, and the words, figures and pictures that it
  makes of their answers, are only tested. So is saving, reading and removing scores and reefs.
- They take each site's slots and divers as given. That a slot gets the right place, depth and
  light, and a diver the right reach, is only tested. So is rounding a position to whole
  centimeters.
- Nothing proves that the game never panics, or that working out a tile's path comes to an end.

**Tiles.** A slot never holds two corals, and neither a toss nor the passing of time takes a coral
out of its slot. A tile leaves the boat only once, follows the path for its shape and aim, and lands
where that ends. The path that's foreseen is the same one, until it sinks out of sight. Tossing,
landing, fetching or tying it changes no other tile. A tile on the sand is lost exactly when no
diver can use it, and stays lost unless a move empties a slot for a diver who can reach it. A dive
is ready to grow exactly when every tossed tile is tied or lost. That the buttons wait for this is
only tested.

**Divers.** A diver never has two tiles, and is never idle while one lies in reach and their frame
has an empty slot. On setting out they take the nearest tile in reach, for the empty slot on their
own frame that's nearest to it, with ties as in the rules below. They keep to both, pick the tile up
where it lies, and start to tie it at the slot. That they get there is only tested.

**The news.** Whenever the news is brought up to date, it has the move and every tied or lost tile.
Each piece is true when it's added, and only a lost tile is told of again, once, as tied. Pieces
from one instant are in the order that the rules give, and the one that has waited longest is shown
next. Whether a lost tile had been waiting, and when the page adds, shows and drops pieces, are only
tested.

**Growth and scores.** A place's light follows from the weed and jetties over it. Growth follows its
rule, is at its best exactly when both of a coral's preferences are met, and never falls for being
nearer to them. A cutting grows from 0 cm and a colony that stayed grows on, each by just its slot's
forecast, and an empty slot grows nothing. A score is the sum of that growth, which is at most 50 cm
a slot, and stars come at exactly 40, 70 and 90 percent of the most. A site's best is the highest
score that's saved under its name, leaving out any that's impossible there. That the sites' names
differ is only tested.

**Keeping and returning.** Of a site's undamaged reefs, the kept one has the highest visit, then the
largest size, then the earliest time. A new reef is chosen for saving exactly when it beats them all
by its visit or its size, and only reefs of that site that it beats are chosen for removal. A return
adds one to the visit's number, and has that visit's tide. Each colony under 50 cm stays in its slot
unchanged, and each other one goes to the sand once. Whatever is tossed or moved, a return makes its
reef larger by exactly its score. Noticing damage, adding the tide to the currents, and beginning
the dive with the colonies that stayed are only tested.

**The move.** Until a dive's one move is made, there's an offer exactly when a colony that stayed
would grow more in a slot that's neither filled nor kept for a tile. It's the move that adds the
most, its figures are true forecasts, and no other move can be made. It takes the colony to its new
slot unchanged, empties the old one and changes no other. The score so far rises by just the
difference between the figures, though the final score can be lower if a tile needed that slot.

**The page.** Five proofs rely on Stet's experimental model of a page. Each says when something may
happen, and that it does happen is only tested.

- A score is sent to be saved only when visit 1's reef is grown, and is that site's five-summer
  total.
- A reef is put forward for keeping only when it's grown, and is this visit's after five summers.
- A new dive clears away tossed tiles only if the player has agreed, or if the old dive is over and
  its reef is showing. When a dive is over, and the question at a reload, are only tested.
- A visit that starts is a first one, the same one again, or the one after the reef that's kept at
  that moment. Which button starts which, and hearing of another tab's reef, are only tested.
- No tone starts while the page is muted. Only sound.stet may use the browser's audio, but the proof
  covers just its `start_tone`.

Two things are checked as the game runs. A site's slots must run from left to right, which the rules
for ties rely on. A reef's colonies must be under 100 cm, and those on the sand at least 50.

## What's only tested

- The way that tiles fly and currents blend is tuned for play, so the tests hold each shape to its
  character and not to exact figures. Generated tosses at every site check that paths end on the
  sand, that divers arrive and swim no faster than they should, and when a dive is over.
- Every slot is compared with a table, and every site is planted perfectly on every tide.
- Plain models check runs of visits and moves, the kept reef among tabs that lag, and the news's
  sentences. The news's timing is read from the element that screen readers announce.
- After each event of every page test, the dive, the boat, the tile in hand, the colonies that
  stayed and the news must agree, and the reef mustn't be growing with a tile on its way.
- The page's figures, sentences and tooltips are read back, and it's played by mouse, keyboard and
  emulated touch. One test follows the first dive above.
- The layout is measured at every site in some 80 windows, from the smallest up to 1920 by 1080, on
  a first visit and on a return, with the test machine's fonts.
- Clicks in four windows, and keys on each kind of control, are tried just after a dive or the
  summers end, to see that none becomes a toss, a grown reef or a new visit.
- Scores and reefs are saved from up to three tabs, and outlast damage to others and a save that
  fails. What a report says of the kept reef is compared with what a new tab finds.
- The picture's tiles, corals, divers, shadows, currents and guides are checked by reading pixels.

Nothing tests the sky, the wildlife, the young corals, the closing scene's camera or the scenery in
the sites' portraits, beyond drawing them without a panic. No test listens to the sounds or uses a
screen reader.

## The rules

### These must always hold

- A slot holds one coral, whether it's new or stayed, and keeps it for the whole visit unless it's
  moved. It grows by just what its forecast said.
- No diver is idle while a tile lies within their reach and their frame has an empty slot.
- While you stay in a dive, the news tells you truly what became of every tile that you tossed.
- Before a toss, you can read each empty slot's depth, light and forecast in every supported window,
  without a mouse.
- From one visit to the next, no colony is lost, doubled or shrunk, and each visit adds its five
  summers exactly once.
- A kept reef gives way only to a later visit's, or to a larger one of the same visit.
- Return always starts from the reef that's kept at the moment when the visit starts.
- No visit has more than one move. A move loses, doubles and resizes no colony, and adds just the
  growth that its offer said.
- Nothing that happens by itself turns a click or a key into a toss, a grown reef or a new visit.

### Tiles and divers

- Each shape has one weight. The dots are a tile's true path, down to where the water turns murky.
  Tiles sink past frames and divers, and come to rest on the sand.
- Each frame has one diver, whose reach is the dashed circle round its foot.
- On setting out, a diver takes the tile in reach that's nearest to them, and keeps to it even if a
  nearer one lands. It gets the empty slot on that frame that's nearest to it, which is kept for it
  from then on. A tie goes to the earlier tile in the crate, or to the slot on the left.
- A tile that no diver can use is lost. It's found again only if a move empties a slot for a diver
  who can reach it. If that diver is busy, the lost tiles in reach show as "Landed" until one is
  chosen. Growing waits for the found tile, even if the dive was over. It gets a second piece of
  news when it's tied, after the move's, but no tile is told as lost twice.

### Growth and scores

- A dive is over when the slots are full or the crate is empty, and the divers are done. "Grow now"
  grows the reef sooner.
- A cutting starts at 0 cm, and gains 10 cm a summer at the depth and in the light that it prefers.
  It loses 2 cm for each meter, or part of one, outside its range, and 3 cm for each step between
  full sun, dappled light and full shade. It always gains at least 1 cm. Shade falls straight down,
  from weed and jetties.
- A visit's score is the growth on the frames in its five summers, including colonies that stayed.
  It earns stars at 40, 70 and 90 percent of the best possible growth.
- Only visit 1 sets a site's best. A score and a reef both count as soon as the reef starts to grow.

### The news

- Each tossed tile gets one piece of news, when it's tied or lost, and so does the move.
- Pieces wait their turn, in the order that things happened. Within one instant, the move comes
  first, then tied tiles and then lost ones, each in the crate's order.
- Each piece stays for at least two seconds, and the latest stays until there's another. Play never
  waits for it. Growing the reef or starting a new dive drops any that hasn't been shown.
- The news holds still while a dialog is open or the tab is hidden. The piece that was showing then
  gets its two seconds afresh.

### Visits

- Choosing a site starts visit 1, on bare frames, unless its visit 1 is already open. "Start over"
  and "Dive again" replay the same visit.
- Return starts the kept reef's next visit with a full crate. It's in Sites, and beside "Dive again"
  even if the reef just grown wasn't kept. It finds all five summers' growth, wherever the slider
  stands.
- On a return, each colony of 50 cm or more is planted out on the sand, where it keeps its size and
  is in nobody's way. A smaller one stays, fills its slot and grows on.
- Visit 2 is at flood, which adds 20 cm/s toward the right to every layer, and visit 3 is at ebb,
  which adds 20 toward the left. Visit 4 has the usual currents, and that cycle repeats. On every
  tide, every site's bare frames can be planted perfectly.
- A dive that's under way isn't saved. So once a tile has been tossed, you're asked before any new
  dive or a reload, even after "Grow now", until the dive is over and its reef is grown. A move
  alone doesn't make it ask. If the site's data is cleared while Return asks, the dive stays.

### Moving a colony

- Once in each return visit, a colony that stayed can be moved to an empty slot on any frame, unless
  a diver is keeping that for a tile. This visit's cuttings, and colonies on the sand, can't be.
- One button offers the move that adds the most growth, if any does. A tie goes to the leftmost
  colony, and then to the leftmost slot. It names the coral and what it would grow in each slot,
  and numbers the slots from the left. The picture marks them with a green arrow and green labels.
- Until the move is made, the offer is there whenever you're in the boat, and keeps up with the
  dive. On a visit where a colony stayed, a note keeps its place while there's no offer.
- The move happens at once, with no diver and no tile, and empties the old slot. It can take a
  frame's last slot from a tile that's still sinking or waiting, which is then lost.
- "Start over" and "Dive again" put the colony back, and give the move again. "Back to the boat"
  does neither. A dive that's over has no way back, so its move has to come before "Grow the reef".

### What the browser keeps

- It keeps each site's best score. A saved score gives no reef, and one that isn't a whole number
  from 0 to the most that's possible there is ignored. Scores from earlier versions of the game
  still count, though those versions can't see new ones.
- It keeps one reef for each site. Of all those grown there, in any tab, it's the one with the
  highest visit, then the largest size, then the earliest. If two tabs grow equal reefs in the same
  millisecond, either may be kept.
- A reef's size is the sum of its colonies' sizes, on the frames and on the sand. One with no
  colonies can be kept, and one that's the same as the kept reef in every colony counts as that
  reef.
- No report speaks of "the kept one" until that's on disk. Each time that a reef's save fails, its
  report says that it couldn't be saved and will be gone when the page closes. Until then, Return
  still goes to it, and a lesser reef's report says that the one that beats it couldn't be saved. If
  a later reef's save works, the earlier ones are saved with it.
- A saved reef is damaged if it can't be read, doesn't fit its site, has a colony of an impossible
  size, or no longer has the visit, size and time that it was saved under. It's ignored, and the
  reef that it replaced doesn't come back. No damaged reef or score spoils another.

### The screen and the controls

- A supported window is at least 320 by 568 pixels upright, or 568 by 320 sideways. In one, no
  forecast, slot label, ruler mark or current's label covers another or is cut off. Every slot's
  depth is always in view, though on a small picture the slots of a frame share one figure.
- The panel may scroll, but the sea and Toss stay in view, and nothing peeps out beneath Toss. At
  320 by 568, the closing scene shows its buttons without a scroll.
- Tapping a forecast, pointing at it or tabbing to it shows a sentence that says why. A tap leaves
  the aim alone, but a finger that slides over 10 pixels is dragging. The sentence is always about
  the coral in hand, and goes at the next tap or key.
- The picture shows where the water turns murky, and the depths that the coral in hand likes as a
  bright band. Colonies are drawn larger than life, and those that stayed have their sizes on white
  tags. The sand shows the latest 30 that were planted out, on white plinths and to a smaller scale.
  The fish, and the young corals along the seabed's edge, are only for show.
- The crate, the sliders and Toss stay put when the offer comes, changes or goes. The offer keeps
  the focus for as long as it's there. If it hasn't the focus when the dive ends, "Grow the reef"
  takes that.
- For just over half a second after a dive ends, "Grow the reef" ignores a click where the sliders
  or Toss were, and a key if another control had the focus. For as long after the summers end by
  themselves, "Dive again", Return and "Next site" are disabled.
- Mute stops new sounds, but a chime that has begun may ring out.

## Limits

- A later visit that's already under way can replace another tab's larger reef.
- The offer doesn't allow for tiles that are still sinking.
- The layout is promised only at the browser's usual font size. At 568 by 320 the closing scene may
  need a scroll, and a failed save's notice may cover Toss until it's dismissed.
- If the browser's graphics restart, the crate's pictures may be blank until a reload.
- The letter keys need a Latin layout, and only a wide window lists them.

## The code

In site/src, rules/ has the game with no page in it, picture/ draws it, and logbook/ saves scores
and reefs. game.stet and closing.stet hold the state of the dive and of the closing scene, and most
of the rest are views. Each score and each reef is a record of its own, and a reef is removed only
in the save of a better one, so tabs that save at the same moment can't lose the best.

A file's tests are beside it, under the same name. layout.tests, news.tests and returning.tests each
follow one subject across several files, and testing/ has the helpers that tests share.

The page uses Stet's look, icons, dialog, tooltips, shortcuts and data_table. A tap opens none of
those tooltips, so a tapped forecast's sentence is in a floating panel. It leaves out toasts,
because news of each tile stays on one line until the next replaces it, where a stack of toasts
would cover the seabed.
