// Accuracy and goals, session by session, over bars that show how far out the shots were.
//
// Places are percentages, so that the chart stretches to any width and its words keep their size.
import locale
import ../rules/summary { SessionSummary }

const most_labels = 8

fn x_of(position: Int, count: Int) -> Text {
  "{((F64(position) + 0.5) * 100.0 / F64(count)).to_fixed(2)}%"
}

fn y_of(value: Int) -> Text { "{100 - value}%" }

pub view Chart(sessions: [SessionSummary]) {
  <ul class="legend">
    <li><span class="key accuracy"></span>"Accuracy, out of 100"</li>
    <li><span class="key goals"></span>"Goals, %"</li>
    <li><span class="key distance"></span>"Average distance, m"</li>
  </ul>
  <svg
    id="chart"
    role="img"
    aria-label="Accuracy, goals and distance by session. The table below has the figures."
  >
    for value in [0, 25, 50, 75, 100] {
      <line class="grid" x2="100%" y1={y_of(value)} y2={y_of(value)}/>
      <text class="scale" x="-8" y={y_of(value)} dy="4">"{value}"</text>
    }
    <Distances sessions={sessions}/>
    <g class="goals">
      <Series values={sessions.map(session => some(session.summary.goal_percent))}/>
    </g>
    <g class="accuracy"><Series values={sessions.map(session => session.summary.accuracy)}/></g>
  </svg>
}

view Distances(sessions: [SessionSummary]) {
  live label_every = max(sessions.size.ceil_div(most_labels), 1)

  for i, session in sessions {
    x = x_of(i, sessions.size)
    <line
      class="distance"
      x1={x}
      x2={x}
      y1="100%"
      y2={y_of(session.summary.average_metres)}
      stroke-width={min(200 / sessions.size + 1, 28)}
    />
    if i % @label_every == 0 {
      <text class="day" x={x} y="100%" dy="18">{locale.date(session.day, :month_and_day)}</text>
    }
  }
}

// A session that has no value leaves a gap in the line.
view Series(values: [Int?]) {
  for i, found in values key i {
    value = found else continue
    if i > 0 and values[i - 1] is some(previous) {
      <line
        x1={x_of(i - 1, values.size)}
        y1={y_of(previous)}
        x2={x_of(i, values.size)}
        y2={y_of(value)}
      />
    }
    <circle cx={x_of(i, values.size)} cy={y_of(value)} r="4"/>
  }
}
