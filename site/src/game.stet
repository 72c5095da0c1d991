// The state of the game, and all that the player can do to it.
import ./rules/dive { Dive, Event }
import ./rules/flight { Aim, Pose, fastest_spin, tick_seconds, widest_angle }
import ./rules/growing
import ./rules/moving { Move }
import ./rules/news { News }
import ./rules/site { Site }
import ./rules/sites
import ./rules/tide { tide_of }
import ./rules/visit { Visit }
import ./sound

pub var site_number = 0
pub var visit = Visit {}
pub live place = sites.all[@site_number].at_tide(tide_of(@visit.number))
pub var dive = Dive(@place)
pub var aim = first_aim(@place)
pub var news = News()
pub live plots = growing.plots_of(@dive.nursery, @place.crate)
pub live offer = @dive.offer()

// The place in the crate of the tile that will be tossed next.
pub var chosen: Int? = 0

pub live tile_in_hand = if @dive.is_over() {
  none
} else {
  @chosen.map(number => @place.crate[number])
}

pub live foreseen: List<Pose> = if @tile_in_hand is some(tile) {
  flight.foresee(@place, tile.shape, @aim)
} else {
  []
}

// Whatever the player does, the dive is at the site that's shown, the boat is in its lane, and a
// tile that's aboard is in hand for as long as there is one.
tested claim @dive.site == @place
tested claim @place.lane_from <= @aim.boat_x <= @place.lane_to

tested claim if @chosen is some(tile) {
  @dive.nursery.tiles[tile] is :aboard
} else {
  @dive.tiles_aboard() == 0
}

// The frames hold just the colonies that stayed for this visit, each in its slot unless it's moved.
tested claim every number, slot in @dive.nursery.slots {
  slot.stayed
    == if @visit.number == 1 or @dive.move_made?.from == number {
      none
    } else if @dive.move_made is some(move) and move.to == number {
      @visit.stayed[move.from]
    } else {
      @visit.stayed[number]
    }
}

// The news tells of a tile's tying exactly when it's tied.
tested claim every tile, whereabouts in @dive.nursery.tiles {
  @news.tells_of_tying(tile) == (whereabouts is :tied(_))
}

// It leaves out no tile that's tied or lost.
tested claim every tile, whereabouts in @dive.nursery.tiles {
  if whereabouts is :tied(_) or @dive.mishap_of(tile) is not none { @news.tells_of(tile) }
}

// Any other tile that it tells of has been found again by the move, and is waiting to be tied.
tested claim every tile, whereabouts in @dive.nursery.tiles {
  if @news.tells_of(tile) and whereabouts is not :tied(_) and @dive.mishap_of(tile) is none {
    @dive.move_made is not none and whereabouts is :resting(_) | :fetching(_)
  }
}

tested claim @news.tells_of_move() == (@dive.move_made is not none)

fn first_aim(site: Site) -> Aim { Aim { boat_x: site.mooring, angle: 35, spin: 0 } }

pub fn start(number: Int, take beginning: Visit) {
  @site_number = number
  @visit = beginning
  @dive = Dive(@place, stayed: @visit.stayed)
  @aim = first_aim(@place)
  @news = News()
  @chosen = 0
}

pub fn choose(number: Int) {
  if @dive.nursery.tiles.get(number) is some(:aboard) { @chosen = number }
}

pub fn choose_next() {
  if @chosen is some(number) { @chosen = @dive.next_aboard(number) }
}

pub fn move_boat(x: F64) {
  @aim.boat_x = x.round_to(1).clamp(@place.lane_from, @place.lane_to)
}

pub fn set_angle(degrees: Int) { @aim.angle = degrees.clamp(-widest_angle, widest_angle) }
pub fn set_spin(spin: Int) { @aim.spin = spin.clamp(-fastest_spin, fastest_spin) }

pub fn toss() {
  tile = @chosen else return
  if @dive.is_over() { return }

  // Waiting for the swing to end keeps a double click from throwing away a second tile.
  if @dive.swing_left() > 0.0 or not @dive.toss(tile, @aim) { return }
  sound.toss()
  choose_next()
}

pub fn make_move(move: Move) {
  if @dive.make_move(move) { @news.gather(@dive) }
}

pub fn show_next_news() { @news.show_next() }
pub fn drop_waiting_news() { @news.drop_waiting() }

fn play_sound(event: Event) {
  match event {
    :splashed => sound.splash()
    :landed(_) => sound.thud()
    :tied(_, slot) => sound.chime(@plots[slot].growth_after(1) / 2)
  }
}

// A hidden tab gets no frames, so a long gap between two counts as a short one.
pub fn seconds_between(frame: F64, next_frame: F64) -> F64 {
  min((next_frame - frame) / 1000.0, 0.3)
}

// The dive moves in whole ticks, so that it goes the same way at any frame rate.
task keep_time {
  var last_frame = await Window.next_frame(), owed = 0.0
  loop {
    now = await Window.next_frame()
    owed += seconds_between(last_frame, now)
    last_frame = now
    while owed >= tick_seconds {
      owed -= tick_seconds
      for event in @dive.tick() { play_sound(event) }
      @news.gather(@dive)
    }
  }
}
