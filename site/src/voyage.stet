// Going from one site to another.
import router
import widgets/dialog
import ./closing
import ./game
import ./logbook/best_scores
import ./logbook/kept_reefs
import ./portraits { SitePortrait }
import ./report { Stars }
import ./rules/growing { best_total, stars_for }
import ./rules/sites
import ./rules/visit { Visit }

// A reef that has been grown is in the logbook already, but its dive can go on until it's over.
live is_finished = game.dive.is_over() and closing.is_showing
live has_dive_to_lose = not game.dive.flights.is_empty() and not @is_finished

task ask_before_unloading {
  run while @has_dive_to_lose

  await router.ask_before_leaving("Leave this dive?")
}

// Another tab can replace the kept reef while the player is asked, so that's looked up afterward.
pub type Destination = first_visit(site: Int) | same_visit | kept_reef(site: Int)

pub action sail_to(destination: Destination) {
  skip if running

  if @has_dive_to_lose {
    detail = "The tiles that you’ve tossed here will be cleared away."
    if not await dialog.confirm(
      "Leave this dive?",
      detail: detail,
      accept: "Leave",
      decline: "Stay",
    ) {
      return
    }
  }

  match destination {
    :first_visit(number) => game.start(number, Visit {})
    :same_visit => game.start(game.site_number, game.visit)
    :kept_reef(number) => {
      // It's gone only if the site's data has been cleared.
      kept = kept_reefs.at(sites.all[number]) else return
      game.start(number, kept.next_visit())
    }
  }

  closing.leave()
}

pub fn dive_again() { sail_to(:same_visit) }

pub view SitePicker(on.close) {
  <dialog.Dialog class="wide-dialog" aria-label="Sites" on.close={on.close()}>
    <header>
      <h2>"Where next?"</h2>
      <button class="ghost" on.click={on.close()}>"Close"</button>
    </header>
    <div class="sites">
      for number in 0..sites.all.size {
        <SiteCard number={number} on.leave={on.close()}/>
      }
    </div>
  </dialog.Dialog>
}

view SiteCard(number: Int, on.leave) {
  live place = sites.all[number]
  live kept = kept_reefs.at(@place)
  is_here = number == game.site_number
  slots = @place.slot_count()
  best = best_scores.at(@place)

  <div class="site" class.here={is_here}>
    <button
      class="plain first-visit"
      aria-current={is_here}
      autofocus={is_here}
      on.click={
        if not is_here or game.visit.number > 1 { sail_to(:first_visit(number)) }
        on.leave()
      }
    >
      <SitePortrait place={@place} reef={@kept}/>
      <strong>{@place.name}</strong>
      <Stars count={stars_for(best else 0, slots)}/>
      <small>
        if best is some(total) {
          "Best: {total} of {best_total(slots)} cm"
        } else if @kept is none {
          "Not planted yet"
        } else {
          "No best yet"
        }
      </small>
    </button>
    if @kept is some(reef) {
      <div class="kept">
        <p>"Visit {reef.visit}, {reef.size()} cm"</p>
        <button
          aria-label="Return to {@place.name}"
          on.click={
            sail_to(:kept_reef(number))
            on.leave()
          }
        >
          "Return"
        </button>
      </div>
    }
  </div>
}
