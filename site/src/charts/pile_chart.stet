// One group's nights as stacked bars, under a line for the limit.
import time { Date }
import ../../../share/grade { Color }
import ../../../share/plan { Assignment }
import ../../../share/words
import ./timeline { Column, Lane }

// One assignment's minutes for each of the term's nights. A proposed one isn't saved yet.
pub data Layer { key id: Text, color: Color, minutes: List<Int>, is_proposed: Bool = false }

pub fn layer_of(assignment: Assignment, nights: [Date]) -> Layer {
  Layer {
    id: assignment.id,
    color: assignment.subject.color,
    minutes: assignment.details.work.spread(nights),
  }
}

fn total_on(column: Column, layers: [Layer]) -> Int {
  layers.sum(layer => layer.minutes[column.position])
}

fn percent(minutes: Int, of: Int) -> F64 { F64(minutes) * 100.0 / F64(of) }

// With `can_open`, each bar is a button that sends `on.open` its night.
pub view PileChart(
  columns: List<Column>,
  layers: List<Layer>,
  limit: Int,
  caption: view(),
  can_open: Bool = false,
  on.open: Date,
) {
  live tallest = max(limit, columns.map(column => total_on(column, layers)).max() else 0)

  <Lane class="piles" label={caption} style.--limit="{percent(limit, of: @tallest)}%">
    for column in columns {
      total = total_on(column, layers)
      <button
        type="button"
        class="plain pile"
        class.starts-week={column.starts_week}
        class.over={total > limit}
        aria-label="{words.day(column.night)}: {total} min"
        disabled={not can_open}
        on.click={on.open(column.night)}
      >
        for layer in layers if layer.minutes[column.position] > 0 {
          height = percent(layer.minutes[column.position], of: @tallest)
          <i
            class="color-{layer.color}"
            class.proposed={layer.is_proposed}
            style.height="{height}%"
          ></i>
        }
        if total > 0 { <b>"{total}"</b> }
      </button>
    }
  </Lane>
}
