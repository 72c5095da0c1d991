# Flutter Down to the Reef

A game on a 2D canvas. You toss coral cuttings from a boat, each on a flat tile that rocks, tumbles
or glides down through the currents. Divers tie on whatever lands within reach, and then you watch
the reef grow through five summers. There are five sites, in murkier and murkier water.

It's written in Stet, whose pages are experimental. It has been tried only in Chromium.

    stet run --watch    # serves it at http://127.0.0.1:8080, and needs Node 22.15 or later
    stet test           # runs the tests, some of them in Chromium
    stet prove          # proves the claims
    stet release        # writes the site to site/dist

## How to play

1. Pick a tile from the crate. Each empty slot shows how many centimeters that coral would grow
   there, and the best are gold.
2. Drag the sea to move the boat, drag the knob to set the angle, and add some spin. The sliders do
   the same, and "How to play" lists the keys. The dots are the tile's true path, as far down as
   the water is clear.
3. Toss. A disc rocks, a slab drops, a slat tumbles toward its spin, and a wing glides.
4. When the slots are full or the crate is empty, grow the reef. It earns stars at 40, 70 and 90
   percent of the best possible growth. The browser keeps your best at each site, but not a dive
   that's under way.

## The rules

- A diver takes the nearest tile that's lying within reach, and ties it to one empty slot.
- A slot holds one cutting, and keeps it.
- A cutting gains 10 cm a summer at the depth and in the light that it prefers. It loses 2 cm for
  each meter, or part of one, outside its range, and 3 cm for each step between full sun, dappled
  light and full shade. It always gains at least 1 cm.

Where the brief was silent, these were chosen:

- Each frame has one diver, whose reach is the dashed circle round its foot.
- "Nearest" is measured from where the diver is on setting out. The slot is the empty one on that
  frame that's nearest to the tile, and is kept for it from then on. A tie goes to the earlier tile
  in the crate, or to the slot on the left.
- Tiles sink past frames and divers, and come to rest on the sand. One that no diver can use is lost.
- Shade falls straight down, from weed and jetties.
- Colonies are drawn larger than life. The fish and the young corals on the sand are only for show.

## What's proved

These hold for every input, in site/src/rules/nursery.stet, coral.stet and reef.stet.

- No slot ever has two cuttings, and no diver has two tiles. A tile leaves the boat only once, and
  tossing, landing, fetching or tying one tile changes no other.
- Every tied tile had landed within its diver's reach, and is on that diver's frame.
- A diver who's sent from a given position takes the nearest tile in reach, for the nearest empty
  slot. The diver stays put only if busy, or if there's no such tile or slot.
- Growth follows the rule above. It's at its best exactly when both preferences are met. Moving
  toward the preferred depth, or into the preferred light, never lowers it.
- Each tied cutting grows in its own slot, and empty slots grow nothing. The forecast for a slot
  equals that coral's growth there after five summers.

## What's only tested

- How tiles fly and sink, and that the dots are the start of the true path. The motion is a simple
  model that's tuned for play.
- That divers are sent from where they really are, and swim to the tile and then to the slot.
- Working out each slot's depth and light from its site, and adding up the total and the stars.
- That every site can be planted perfectly, with two tiles to spare.
- The page: its figures and sentences, dragging, keys, saved scores and fit on a phone. A few pixels
  of the canvas are read back, and the rest of the drawing was checked by eye. No test listens to
  the sounds.

## The code

In site/src, rules/ has the game with no page in it, and picture/ draws it. game.stet and
closing.stet hold the state of the dive and of the closing scene, and most of the rest are views.

The page uses Stet's look, icons, dialog, tooltips, shortcuts and data_table. It leaves out toasts,
because news of each tile stays on one line until the next replaces it, where a stack of toasts
would cover the seabed.
