// Playing by keyboard.
import widgets/shortcuts { Command }
import ./game

pub type Action =
  | toss
  | next_tile
  | boat_left
  | boat_right
  | angle_left
  | angle_right
  | spin_left
  | spin_right

pub const commands: List<Command<Action>> = [
  Command { id: Action.toss, label: "Toss", keys: "t" },
  Command { id: Action.next_tile, label: "Take the next tile", keys: "n" },
  Command { id: Action.boat_left, label: "Boat to the left", keys: "a" },
  Command { id: Action.boat_right, label: "Boat to the right", keys: "d" },
  Command { id: Action.angle_left, label: "Angle to the left", keys: "q" },
  Command { id: Action.angle_right, label: "Angle to the right", keys: "e" },
  Command { id: Action.spin_left, label: "Spin to the left", keys: "z" },
  Command { id: Action.spin_right, label: "Spin to the right", keys: "c" },
]

var listener = shortcuts.Listener()

pub fn press(event: KeyEvent) {
  action = @listener.press(event, commands) else return
  match action {
    // A key that's held down would empty the whole crate.
    :toss => if not event.repeat { game.toss() }
    :next_tile => game.choose_next()
    :boat_left => game.move_boat(game.aim.boat_x - 0.1)
    :boat_right => game.move_boat(game.aim.boat_x + 0.1)
    :angle_left => game.set_angle(game.aim.angle - 2)
    :angle_right => game.set_angle(game.aim.angle + 2)
    :spin_left => game.set_spin(game.aim.spin - 1)
    :spin_right => game.set_spin(game.aim.spin + 1)
  }
}
