import icons { Icon }
import widgets/dialog
import widgets/tooltips
import ./chart { tip_placement }
import ./closing
import ./game
import ./help { Help }
import ./keys
import ./logbook/best_scores
import ./logbook/kept_reefs
import ./panel { Panel }
import ./rules/growing { total_after }
import ./rules/sites
import ./rules/visit { Visit }
import ./sound
import ./stage { Stage }
import ./voyage { SitePicker }

// A score is written only when visit 1's reef is grown, and is its total after five summers.
claim before best_scores.record(place, total) {
  identical(place, game.place) and game.visit.number == 1 and total == total_after(game.plots, 5)
}

claim never uses best_scores.record except [closing.begin]

// The same goes for a reef, which is the visit's own with its five summers added once.
claim before kept_reefs.keep_if_best(place, grown) {
  identical(place, game.place) and grown == game.visit.grow(game.plots, 5)
}

claim never uses kept_reefs.keep_if_best except [closing.begin]

// Tossed tiles are cleared away only if the player agrees, or the dive has been played to its end
// and its reef is growing.
claim before game.start(_, _) {
  dialog.confirm returned true
    or game.dive.flights.is_empty()
    or (game.dive.is_over() and closing.is_showing)
}

// A visit is a first one, the same one again, or follows the reef that's kept at that very moment.
claim before game.start(number, visit) {
  visit == Visit {}
    or (number == game.site_number and visit == game.visit)
    or if sites.all.get(number) is some(place) { kept_reefs.at(place)?.next_visit() == visit }
}

// No tone starts while the page is muted.
claim before sound.start_tone(_) { not sound.is_muted }

type Overlay = sites | help

view Page() {
  var overlay: Overlay? = none

  <main class="game" on.keydown={if not closing.is_showing { keys.press(event) }}>
    <header class="top">
      <h1>"Flutter Down to the Reef"</h1>
      <Tool label="Sites" on.press={@overlay = :sites}><Icon name={icons.map}/></Tool>
      <Tool label="Start over" on.press={voyage.dive_again()}>
        <Icon name={icons.rotate_ccw}/>
      </Tool>
      <Tool label="How to play" on.press={@overlay = :help}><Icon name={icons.book_open}/></Tool>
      <Tool label={if sound.is_muted { "Unmute" } else { "Mute" }} on.press={sound.toggle()}>
        <Icon name={if sound.is_muted { icons.volume_x } else { icons.volume_2 }}/>
      </Tool>
    </header>
    <Stage is_covered={@overlay is not none or voyage.sail_to.running}/>
    // The panel starts at its top for another visit, and for the report.
    <Panel key={"{game.site_number} {game.visit.number} {closing.is_showing}"}/>
    if @overlay == :sites { <SitePicker on.close={@overlay = none}/> }
    if @overlay == :help { <Help on.close={@overlay = none}/> }
    <dialog.ConfirmDialog/>
    // An open tooltip keeps its words, so it has to start over for another coral.
    <tooltips.Tooltips key={game.tile_in_hand?.coral} placement={tip_placement}/>
  </main>
}

// On a phone, only the icon shows.
view Tool(label: Str, children: view(), on.press) {
  <button class="ghost" aria-label={label} on.click={on.press()}>
    children()
    <span class="wide-only">{label}</span>
  </button>
}
