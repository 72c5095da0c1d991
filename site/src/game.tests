// How a dive keeps time.
import test_tabs { wait }
import ./rules/flight { path_of }
import ./testing/dives { drop_at }
import ./testing/opening { open_game }
import ./testing/playing { take_aim }
import ./testing/reading { status_of }

with test_tabs

test "a dive keeps the same time at any frame rate" {
  set_time_limit(120s)
  tab = open_game(is_still: true)
  tab.set_frame_rate(each(4, 15))
  take_aim(tab, 2, 9.0)
  tab.click("Toss")
  ticks = path_of(sites.lagoon, :slab, drop_at(9.0)).size
  wait(1s * ticks / 60 - 400ms)
  expect status_of(tab, 2) == "Sinking"
  wait(800ms)
  expect status_of(tab, 2) == "Lost"
}

test "a dive waits while its tab is hidden" {
  tab = open_game(is_still: true)
  tab.click("Toss")
  tab.hide()
  wait(1m)
  tab.show()
  wait(500ms)
  expect status_of(tab, 1) == "Sinking"
}
