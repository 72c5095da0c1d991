// How a diver swims through an errand. The nursery decides what the errand is.
import ./flight { tick_seconds, ticks_per_second }
import ./nursery { Errand, Nursery }
import ./site { Site, position_of }
import ./vector { Vector }

// This is in meters a second.
const swimming_speed = 1.4
const tying_ticks = ticks_per_second

// A waiting diver floats here, measured from the foot of the frame.
const hover = Vector { x: 0.7, y: -2.3 }

pub data Job { tile: Int, errand: Errand }

pub type Chore = waiting | collecting(Job) | carrying(Job) | tying(Job, ticks_left: Int)

// `hands` is the diver's position. `facing` turns smoothly between -1 for left and 1 for right.
pub data Diver { home: Vector, hands: Vector, facing: F64 = 1.0, chore: Chore = :waiting }

pub fn Diver.new(foot: Vector) -> Diver { Diver { home: foot + hover, hands: foot + hover } }

// The tile that's in the diver's hands.
pub fn Diver.held_tile(self) -> Int? {
  match @chore {
    :carrying(job) | :tying(job, _) => job.tile
    else => none
  }
}

pub spec fn Diver.job(self) -> Job? {
  match @chore {
    :waiting => none
    :collecting(job) | :carrying(job) | :tying(job, _) => job
  }
}

// Works for one tick, and returns the job if that finished it.
pub fn Diver.work(edit self, nursery: Nursery) -> Job? {
  // A diver never drops a job or changes it, and finishes it only by tying.
  claim if result is some(job) {
    old @chore is :tying(_, _) and old @job() == job and @job() is none
  } else {
    @job() == old @job()
  }

  // A tile is picked up where it lies, and tied with the diver's hands at its slot.
  claim if old @chore is :collecting(job) and @held_tile() is not none {
    @chore is :carrying(_) and @hands == position_of(job.errand.found_at)
  }

  claim if @chore is :tying(job, _) {
    if old @chore is :tying(_, _) {
      identical(@hands, old @hands)
    } else {
      @hands == position_of(nursery.slots[job.errand.slot].spot)
    }
  }

  match @chore {
    :waiting => _ = @swim_to(@home)
    :collecting(job) => if @swim_to(position_of(job.errand.found_at)) { @chore = :carrying(job) }
    :carrying(job) => {
      slot = position_of(nursery.slots[job.errand.slot].spot)
      if @swim_to(slot) { @chore = :tying(job, tying_ticks) }
    }
    :tying(job, 0) => {
      @chore = :waiting
      return job
    }
    :tying(job, ticks_left) => @chore = :tying(job, ticks_left - 1)
  }

  none
}

// Returns true on arriving.
fn Diver.swim_to(edit self, target: Vector) -> Bool {
  gap = target.x - @hands.x
  side = if gap.abs() > 0.15 { gap.sign() } else if @facing < 0.0 { -1.0 } else { 1.0 }
  @facing += (side - @facing) * 0.12
  @hands = @hands.toward(target, swimming_speed * tick_seconds)
  @hands == target
}
