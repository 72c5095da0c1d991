// What the panel shows during the closing scene.
import fields
import icons { Icon }
import extra/data_table
import ./closing
import ./game
import ./logbook/kept_reefs
import ./rules/coral { Summer, summers }
import ./rules/growing { Plot, best_total, star_percents, stars_for, total_after }
import ./wording { depth_text, fit_text }

data Line { slot: Int, coral: Text, remark: Text, growth: Int, size: Int? }
Line is fields.Fields

fn lines_for(plots: [Plot], summer: Summer) -> List<Line> {
  List.filled_by(plots.size, number => {
    plot = plots[number]
    conditions = "{depth_text(plot.slot)}, {plot.slot.light.label}"
    Line {
      slot: number + 1,
      coral: plot.coral()?.label else "Empty slot",
      remark: plot.coral().map(coral => "{conditions}: {fit_text(coral, plot.slot)}")
        else conditions,
      growth: plot.growth_after(summer),
      size: plot.colony_after(summer)?.size,
    }
  })
}

pub view Report() {
  live total = total_after(game.plots, closing.summers_done)
  live reef_size = game.visit.grow(game.plots, closing.summers_done).size()
  live kept = kept_reefs.at(game.place)

  <section class="score" aria-label="Growth">
    <p class="total">
      <strong>"{@total} cm"</strong> " of a possible {best_total(game.plots.size)}"
    </p>
    <Stars count={stars_for(@total, game.plots.size)}/>
    <p class="goals">"Stars at {star_goals(game.plots.size)} cm"</p>
    <p class="reef">
      <span class="reef-size">"The whole reef is " <strong>"{@reef_size} cm"</strong> ". "</span>
      if @kept is some(reef) {
        <span class="keeping" role="status">
          {wording.keeping_text(closing.grown_reef, reef, kept_reefs.saving_at(game.place))}
        </span>
      }
    </p>
  </section>
  <label class="summers">
    "Summer"
    <input
      type="range"
      min="0"
      max={summers}
      autofocus
      value={closing.summers_done}
      on.input={closing.stop_at(value)}
    />
  </label>
  <Colonies/>
}

fn star_goals(slots: Size) -> Text {
  star_percents.map(percent => "{(percent * best_total(slots)).ceil_div(100)}").join(", ")
}

view Colonies() {
  live lines = lines_for(game.plots, closing.summers_done)
  live columns = [
    data_table.column("coral", "Left to right", sortable: false),
    data_table.column("growth", "Growth", sortable: false, width: 80, numeric: true),
  ]
  live table = data_table.table(@lines, line => "{line.slot}", @columns, is_paged: false)

  <data_table.Table table={@table} label="Growth in each slot" cards={false} class="colonies">
    view cell(line, field) {
      match field {
        "coral" => {
          <span class="name">{line.coral}</span>
          <small>{line.remark}</small>
        }
        else => {
          <span class="growth">"{line.growth} cm"</span>
          if line.size is some(size) { <span class="size">"now {size} cm"</span> }
        }
      }
    }
  </data_table.Table>
}

pub view Stars(count: Int) {
  <span class="stars" role="img" aria-label="{count} of {star_percents.size} stars">
    for star in 0..star_percents.size {
      <span class.earned={star < count}><Icon name={icons.star}/></span>
    }
  </span>
}
