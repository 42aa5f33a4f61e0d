// The frame of every chart. Each lane has a cell for each school night, so lanes line up.
import icons { Icon }
import time { Date }
import ../../../share/term { weekday_of }
import ../../../share/words

// `position` is the night's place among all of its term's nights.
pub data Column { key night: Date, position: Size, starts_week: Bool, is_today: Bool }

pub fn columns(nights: [Date], today: Date) -> List<Column> {
  List.filled_by(nights.size, i => Column {
    night: nights[i],
    position: i,
    starts_week: i == 0 or nights[i - 1].monday() != nights[i].monday(),
    is_today: nights[i] == today,
  })
}

pub view Lane(label: view(), children: view(), ...div) {
  <div class="lane" ...>
    <div class="lane-label">label()</div>
    <div class="lane-cells">children()</div>
  </div>
}

pub view Axis(shown: List<Column>) {
  <Lane class="axis" aria-hidden="true">
    for column in shown {
      <div class.starts-week={column.starts_week} class.today={column.is_today}>
        if column.starts_week {
          <span class="week">{words.month_and_day(column.night)}</span>
        }
        <span class="weekday">{weekday_of(column.night).label.first_bytes(1)}</span>
      </div>
    }
  </Lane>
}

// Says how far the lanes go, while their end is out of sight.
pub view MoreHint(shown: List<Column>) {
  last = shown.last() else return

  <div class="more" aria-hidden="true">
    <span><Icon name={icons.arrow_right}/>"Scroll on to {words.month_and_day(last.night)}"</span>
  </div>
}
