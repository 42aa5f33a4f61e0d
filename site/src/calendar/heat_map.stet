// Every group's minutes on every night of the term.
import time { Date }
import ../../../share/plan { GroupLoad }
import ../../../share/words
import ../charts/timeline { Axis, Column, Lane, MoreHint }

table Heat | label: Str {
  free     | "Free"
  light    | "Up to half"
  busy     | "Busy"
  full     | "Nearly full"
  over     | "Over the limit"
}

fn heat_of(minutes: Int, limit: Int) -> Heat {
  if minutes > limit { return :over }
  if minutes > limit * 4 / 5 { return :full }
  if minutes > limit / 2 { return :busy }
  if minutes > 0 { :light } else { :free }
}

expect [0, 1, 30, 31, 48, 49, 60, 61].map(minutes => heat_of(minutes, 60))
  == [:free, :light, :light, :busy, :busy, :full, :full, :over]

pub data Evening { group_id: Text, night: Date }

pub view HeatMap(loads: List<GroupLoad>, columns: List<Column>, limit: Int, on.open: Evening) {
  <section id="heat-map" class="card stack">
    <header class="row">
      <h2>"Minutes a night"</h2>
      <div class="legend end">
        for heat in Heat.all { <span class="heat-{heat.name}">{heat.label}</span> }
      </div>
    </header>
    <div class="timeline">
      <MoreHint shown={columns}/>
      <Axis shown={columns}/>
      for load in loads {
        <Lane role="group" aria-label="Nights of {load.group.name}">
          view label() {
            <strong>{load.group.name}</strong>
            <small>{load.group.students.with_noun("student", "students")}</small>
          }
          for column in columns {
            minutes = load.minutes[column.position]
            // The keyboard reaches each night through the chart below, with far fewer stops.
            <button
              class="plain heat heat-{heat_of(minutes, limit).name}"
              class.starts-week={column.starts_week}
              tabindex="-1"
              aria-label="{load.group.name}, {words.day(column.night)}: {minutes} min"
              data-tip="{words.day(column.night)}: {minutes} min"
              on.click={on.open(Evening { group_id: load.id, night: column.night })}
            >
              if minutes > 0 { "{minutes}" }
            </button>
          }
        </Lane>
      }
    </div>
  </section>
}
