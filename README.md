# Flutter Down to the Reef

A game on a 2D canvas. You toss coral cuttings from a boat, each on a flat tile that rocks, tumbles
or glides down through the currents. Divers tie on whatever lands within reach, and then you watch
the reef grow through five summers. There are five sites, in murkier and murkier water. Each keeps
its reef, and you can return to tend it.

It's written in Stet, whose pages are experimental. It has been tried only in Chromium. It needs a
window of at least 320 by 568 pixels upright, or 568 by 320 sideways.

    stet run --watch    # serves it at http://127.0.0.1:8080, and needs Node 22.15 or later
    stet test           # runs the tests, some of them in Chromium
    stet prove          # proves the claims
    stet release        # writes the site to site/dist

## How to play

1. Pick a tile from the crate. Each empty slot shows how many centimeters that coral would grow
   there, and the best are gold. Tap that figure, point at it or tab to it, to see why.
2. Drag the sea to move the boat, drag the knob to set the angle, and add some spin. The sliders do
   the same, and "How to play" lists the keys. The dots are the tile's true path, down to where
   the water turns murky. The bright band marks the depths that the coral likes.
3. Toss. A disc rocks, a slab drops, a slat tumbles toward its spin, and a wing glides.
4. When the slots are full or the crate is empty, grow the reef. It earns stars at 40, 70 and 90
   percent of the best possible growth. The browser keeps your best at each site, but not a dive
   that's under way, so you're asked before you leave one that could still go on.
5. Choose Return, in Sites or after the summers, to visit the kept reef on the next tide. Grown
   colonies move to white plinths on the sand. The rest stay, with their sizes on white tags.
   Once a visit, the green button in the panel can move one of those to a better slot.

## The rules

- A diver takes the nearest tile that's lying within reach, and ties it to one empty slot. No diver
  is idle while a tile lies within their reach and their frame has an empty slot.
- A diver keeps to the tile that they set out for, even if a nearer one lands on the way.
- A slot holds one coral, whether it's new or stayed, and keeps it for the whole visit unless it's
  moved. It grows by just what its forecast said.
- Each shape has one weight.
- A cutting gains 10 cm a summer at the depth and in the light that it prefers. It loses 2 cm for
  each meter, or part of one, outside its range, and 3 cm for each step between full sun, dappled
  light and full shade. It always gains at least 1 cm.
- Each tossed tile gets one piece of news, when it's tied or lost, and one more if it's found again
  and tied. None is told as lost twice. News comes in the order that things happened. Within one
  instant, tied tiles come before lost ones, and then it goes by the crate's order.
- Each piece stays for at least two seconds, and the latest stays until there's another. Play never
  waits for it. Growing the reef or starting a new dive drops any that hasn't been shown.
- Every slot's depth is always in view. On a small picture, the slots of a frame share one figure.
- Tapping a forecast shows its sentence, and leaves the aim alone. The sentence is always about the
  coral in hand, and goes at the next tap or key. A finger that slides over 10 pixels is dragging.
- In a supported window, no forecast, slot label, ruler mark or current's label covers another or is
  cut off. The panel may scroll, but the sea and Toss stay in view.
- A dive that's under way needn't survive a reload, since the browser asks first.
- Leaving a half-planted site asks first, even after "Grow now".
- A chime that has begun may ring out after Mute.
- Earlier versions of the game needn't see new scores.
- The picture shows where the water turns murky, and the preferred depths as a band. Nothing peeps
  out beneath Toss.
- At 320 by 568, the closing scene shows its buttons without a scroll.
- Nothing that happens by itself turns a click or a key into a toss, a grown reef or a new visit.
- When the summers end by themselves, "Dive again", Return and "Next site" are disabled for just
  over half a second. For as long after a dive ends, "Grow the reef" ignores a click where the
  sliders or Toss were, and a key if another control had the focus.

Keeping a reef, and returning to it:

- A first dive, on bare frames, is visit 1. A cutting starts at 0 cm, and a reef's size is the
  sum of its colonies' sizes, on the frames and on the sand.
- Each site keeps one reef. Of all those grown there, in any tab, it's the one with the highest
  visit number, then the largest size, then the earliest. A reef counts as soon as it starts to
  grow.
- "Return" starts the kept reef's next visit with a full crate, and asks first wherever leaving
  does. It always goes to the reef that's kept at the moment when the visit starts. Choosing the
  site itself starts visit 1. "Start over" and "Dive again" replay the same visit.
- On a return, each colony of 50 cm or more is planted out on the sand, where it keeps its size and
  is in nobody's way. The sand shows the latest 30. A smaller one stays, fills its slot and grows
  on.
- Visit 2 is at flood, which adds 20 cm/s toward the right to every layer, and visit 3 is at ebb,
  which adds 20 toward the left. Visit 4 has the usual currents, and that cycle repeats. On every
  tide, every site's bare frames can be planted perfectly.
- A visit's score is the growth on the frames in its five summers, including colonies that stayed.
  Only visit 1 sets a site's best. A saved score gives no reef.
- Each time that a reef's save fails, its report says that it couldn't be saved, and will be gone
  when the page closes. Until then, Return still goes to it.
- A damaged saved reef is ignored, and spoils no other reef or score.
- From one visit to the next, no colony is lost, doubled or shrunk, and each visit adds its five
  summers exactly once.
- A kept reef gives way only to a later visit's, or to a larger one of the same visit.

Moving a colony:

- Once in each return visit, a colony that stayed can be moved to an empty slot on any frame.
  Cuttings that were tied on this visit, and colonies on the sand, can't be.
- One button offers the move that adds the most growth. A tie goes to the leftmost colony, and then
  to the leftmost slot. It names the coral and what it would grow in each slot, and the picture
  marks both. There's no offer if no move adds growth, or once the visit's move is made.
- The offer is there whenever you're in the boat, and keeps up with the dive. The move happens at
  once, with no diver and no tile, and the news tells of it. The old slot is then empty.
- The crate, the sliders and Toss stay put when the offer comes, changes or goes.
- The offer keeps the focus for as long as it's there. If it hasn't the focus when the dive ends,
  "Grow the reef" takes that.
- A lost tile is found again if a move empties a slot for a diver who can reach it, and in no other
  way. Its news comes after the move's. Growing waits for it, even if the dive was over.
- A move loses, doubles and resizes no colony, and adds just the growth that its offer said.
- "Start over" and "Dive again" put the colony back, and give the move again. "Back to the boat"
  does neither. A move alone doesn't make leaving ask first.

Where the brief was silent, these were chosen:

- Each frame has one diver, whose reach is the dashed circle round its foot.
- "Nearest" is measured from where the diver is on setting out. The slot is the empty one on that
  frame that's nearest to the tile, and is kept for it from then on. A tie goes to the earlier tile
  in the crate, or to the slot on the left.
- Tiles sink past frames and divers, and come to rest on the sand. One that no diver can use is lost.
- If the diver is busy when a move empties a slot, the lost tiles in reach show as "Landed" again
  until one is chosen.
- A colony can't be moved to a slot that a diver is keeping for a tile. It can take a frame's last
  slot from a tile that's still sinking or waiting, which is then lost.
- The news of a move waits its turn, and comes before that of any tile that it crowds out.
- The offer numbers the slots from the left. Its marks are a green arrow, and the two slots' labels
  turned green.
- On a visit where a colony stayed, a note keeps the offer's place while there's no offer.
- A dive that's over has no "Back to the boat", so its move has to be made before "Grow the reef".
- A reef's score is its growth after five summers, and counts as soon as it starts to grow. A saved
  score that isn't a whole number from 0 to the site's best is ignored, and the others still count.
- The news holds still while a dialog is open or the tab is hidden. The piece that was showing then
  gets its two seconds afresh.
- Shade falls straight down, from weed and jetties.
- Colonies are drawn larger than life, and those on plinths to a smaller scale, so that 30 fit. The
  fish and the young corals along the seabed's edge are only for show.
- Return always goes to the kept reef, even from the closing scene of one that wasn't kept. It's
  offered whenever "Dive again" is, and finds all five summers' growth wherever the slider stands.
  If the site's data is cleared while it asks, there's no reef to go to, and the dive stays.
- Choosing the site where visit 1 is already open leaves that dive alone.
- A reef with no colonies can be kept. One that's the same as the kept reef in every colony counts
  as that reef. If two tabs grow equal reefs in the same millisecond, either may be kept.
- No report speaks of "the kept one" until that's on disk. A lesser reef's report says so if the one
  that beats it couldn't be saved. If a later reef's save works, the earlier ones are saved with it.
- A saved reef is damaged if it can't be read, doesn't fit its site, has a colony of an impossible
  size, or no longer has the visit, size and time that it was saved under. The reef that it replaced
  doesn't come back.

## Limits

- A later visit that's already under way can replace another tab's larger reef.
- The offer doesn't allow for tiles that are still sinking.
- The layout is promised only at the browser's usual font size. At 568 by 320 the closing scene may
  need a scroll, and a failed save's notice may cover Toss until it's dismissed.
- If the browser's graphics restart, the crate's pictures may be blank until a reload.
- The letter keys need a Latin layout, and only a wide window lists them.

## What's proved

These hold for every input to the rules, in site/src/rules. They share three gaps:

- The proofs stop at the rules. What the page hands to them, and the words, figures and pictures
  that it makes of their answers, are only tested. So is saving, reading and removing scores and
  reefs.
- They take each site's slots and divers as given. That a slot gets the right place, depth and
  light, and a diver the right reach, is only tested. So is rounding a position to whole
  centimeters.
- Nothing proves that the game never panics, or that working out a tile's path comes to an end.

Tiles and divers:

- A slot never holds two corals, and a diver never has two tiles. No toss, and no passing of time,
  takes a coral out of its slot.
- A tile leaves the boat only once. Tossing, landing, fetching or tying it changes no other tile.
- A tossed tile follows the path for its shape and aim, a step at a time, and lands where that ends.
  The path that's foreseen is the same one, up to where it first sinks out of sight. The path's form
  is only tested.
- Every tied tile had landed within its diver's reach, and is on that diver's frame.
- A diver who sets out takes the nearest tile in reach. It's given the empty slot on their frame
  that's nearest to the tile. A tie goes to the earlier tile in the crate, or to the slot on the
  left. No diver is idle while a tile lies within their reach and their frame has an empty slot.
- A diver keeps to that tile and slot, picks the tile up where it lies, and starts to tie it at the
  slot. That they get there is only tested.
- A tile on the sand is lost exactly when no diver can use it. It stays lost, unless a move empties
  a slot for a diver who can reach it.
- A dive is ready to grow exactly when every tossed tile is tied or lost. That the buttons wait for
  this is only tested.

The news:

- Whenever the news is brought up to date, it has the move and every tied or lost tile. Only a tile
  that was told as lost is told of again, once, and as tied.
- Each piece is true when it's added. It gives the move, the tile's slot, or whether the tile was
  out of reach or had no slot. Whether a lost tile had been waiting is only tested.
- Pieces from one instant are in the order above, and the one that has waited longest is shown next.
  When the page adds, shows and drops them is only tested.

Growth and scores:

- A place is in full shade under a jetty, in dappled light under weed alone, and otherwise in sun.
- Growth follows the rule above, and is at its best exactly when both preferences are met. Being
  nearer to the preferred depth, or in the preferred light, never lowers it.
- A tied cutting grows in its slot from 0 cm, a colony that stayed grows on in its own, and an empty
  slot grows nothing. A slot's forecast is just what that coral grows there in five summers,
  whatever size it starts at.
- A score is the sum of the slots' growth, and the most that's possible is 50 cm a slot. Stars come
  at exactly 40, 70 and 90 percent of the most that's possible.
- A site's best is the highest score that's saved under its name, leaving out any that's impossible
  there. That the sites' names differ is only tested.

Keeping a reef, and returning to it:

- Of a site's undamaged saved reefs, the kept one has the highest visit, then the largest size, then
  the earliest time. Noticing damage is only tested.
- A new reef is chosen for saving exactly when it beats them all, by a later visit or by a larger
  size on the same visit. Only that site's reefs, and only those that it beats, are chosen for
  removal.
- On a return, the visit number goes up by one. Each colony under 50 cm stays in its slot unchanged,
  and each other one is added to the sand once. That the dive begins with those colonies in their
  slots is only tested.
- Growing leaves the sand as it is, and adds to each colony on a frame just its own growth. So a
  return makes the reef that it started from larger by exactly its score, whatever is tossed or
  moved.
- Each visit has the tide that's given above. Adding that to the currents is only tested.

Moving a colony:

- Until the dive's move is made, there's an offer exactly when a colony that stayed would grow more
  in a slot that's neither filled nor kept for a tile. It's the move that adds the most to a
  colony's growth, with ties as above. Its two figures are that coral's forecasts for the two slots.
- Only the move on offer can be made, and a dive has at most one. Which buttons start a new dive,
  and so give the move again, is only tested.
- A move takes the colony to its new slot unchanged, empties the old one and changes no other.
- The score so far rises by just the difference between the offer's figures. The final score can
  still be lower than without the move, if that takes the slot that a sinking or waiting tile
  needed.

Five rules are about the page itself, and rely on Stet's experimental model of one. Each says when
something may happen. That it does happen is only tested.

- A score is sent to be saved only when visit 1's reef is grown. It's the five-summer total of
  what's on the frames, at the site that's being played.
- A reef is put forward for keeping only when it's grown, and it's this visit's reef after five
  summers.
- Starting a new dive clears away tossed tiles only if the player has agreed, or if the old dive is
  over and its reef is showing. When a dive is over, and the browser's question at a reload, are
  only tested.
- A visit that starts is a first one, the same one again, or the one after the reef that the site
  keeps at that moment. Which button starts which, and hearing of another tab's reef, are only
  tested.
- No tone starts while the page is muted. Only sound.stet may use the browser's audio, but the proof
  covers just its `start_tone`, and not any other way that it might make a sound.

## What's checked as it runs

- A nursery's slots have to run from left to right, which the rule for ties relies on. That's
  checked whenever a dive starts, and the tests start one at every site.
- A reef's colonies are under 100 cm, and those on the sand at least 50. That's checked whenever a
  reef is grown or read.

## What's only tested

- How tiles fly and sink, and how the currents blend. The motion is a simple model that's tuned for
  play, so the tests hold each shape to its character and not to exact figures.
- That every path ends on the sand, that divers arrive and swim no faster than they should, and
  when a dive is over. Generated tosses try these at every site.
- Where each site's slots stand, their depth and light, and how far each diver reaches. Every slot
  of every site is compared with a table.
- That every site can be planted perfectly on every tide, with two tiles to spare.
- Runs of visits against a plain model of the colonies and their moves, and the kept reef among tabs
  that lag.
- After each event of every page test: the dive is at the site that's shown, the boat is in its
  lane, the chosen tile is aboard, the frames have just the colonies that stayed, the news has just
  the move and the tiles that are tied, lost or found again, and the reef isn't growing with a tile
  on its way.
- The news's sentences and their order, against a plain model. That each shows for two seconds, is
  held behind a dialog or in a hidden tab, and is dropped when the reef grows or a dive starts. It's
  read from the element that screen readers announce, but no test uses a screen reader.
- The page: its figures, icons and sentences, dragging, keys, sailing between sites and fit on a
  phone. Tab comes to every tooltip, and an unsteady finger can open each one.
- The layout, at every site, in some 70 windows from the smallest up to 1920 by 1080, with a mouse
  and with a touch screen. Each slot's depth is next to it, the labels are apart, whole and clear of
  the news, the sea and Toss are in view, and no slider shows beneath Toss. That's on a first visit
  and on a return, with the test machine's fonts.
- That nothing which happens by itself turns a press into a toss, a grown reef or a new visit. In
  four windows, the controls are watched as the offer changes and goes, and their places are pressed
  just after a dive ends and just after the summers do. So are keys, with the focus on each kind of
  control.
- Scores are saved and read back at every site, and from three tabs. They outlast a damaged score,
  and the loss of local storage that a crash or another tab's save can cause.
- Reefs are saved, returned to and replaced, from up to three tabs. They outlast another's damage,
  and a save that fails. What a report says of the kept one is compared with what a new tab finds.
  Return and the move work by keyboard and by touch in the smallest windows, and at 320 by 568 the
  closing scene's buttons, score and slider are all in view.
- The picture, by reading pixels back. That covers the dots and ring for each shape in hand, which
  coral and tile are drawn in the crate, in hand, sinking, carried and tied, each summer's colony
  size, the divers, their reach, the shadows, the currents' arrows and the specks' drift. It
  also covers the tides, the murk, the band, the colonies that stayed or are on the sand, the
  offer's arrow, a lost tile that's fetched, and the kept reef in Sites.

Nothing tests the sky, the wildlife, the young corals, the closing scene's camera or the scenery in
the sites' portraits, beyond drawing them without a panic. No test listens to the sounds.

## The code

In site/src, rules/ has the game with no page in it, and picture/ draws it. game.stet and
closing.stet hold the state of the dive and of the closing scene, and most of the rest are views.

Each score is saved as a record of its own, so that no save replaces another. Scores that earlier
versions kept in local storage still count, but those versions can't see the records. Each reef is
a record too, under a key that gives its rank. One is removed only in the save of a better one, so
tabs that save at the same moment can't lose the best.

The page uses Stet's look, icons, dialog, tooltips, shortcuts and data_table. A tap opens none of
those tooltips, so a tapped forecast's sentence is in a floating panel. It leaves out toasts,
because news of each tile stays on one line until the next replaces it, where a stack of toasts
would cover the seabed.
