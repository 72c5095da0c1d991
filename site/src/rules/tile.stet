import json { Json }
import ./coral { Coral }

// `motion` is what the page tells the player to expect.
pub table Shape | label: Str | grams: Int | motion: Str {
  disc          | "Disc"     | 150        | "Rocks like a leaf. It sinks slowly, so currents carry it far."
  slab          | "Slab"     | 560        | "Heavy. It drops fast and nearly straight, with a wobble."
  slat          | "Slat"     | 130        | "Tumbles end over end, off to the side that you spin it."
  wing          | "Wing"     | 200        | "Glides a long way, toward the side that you toss it."
}

pub data Tile { coral: Coral, shape: Shape }
pub Tile is Json
