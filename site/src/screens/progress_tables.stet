// The figures behind the progress screen's verdict and chart.
import locale
import extra/data_table { column }
import ../rules/comparison { Comparison }
import ../rules/ground { in_metres }
import ../rules/marks { Marks }
import ../rules/pairing { widest_gap }
import ../rules/summary { SessionSummary }
import ../words

pub view LikeForLike(comparisons: List<Comparison>) {
  live columns = [
    column("difficulty", "Shots", sortable: false),
    column("before", "Before", numeric: true, has_data: false),
    column("after", "Lately", numeric: true, has_data: false),
    column("change", "Change", numeric: true, has_data: false),
  ]
  live table = data_table.table(comparisons, it => it.difficulty.name, @columns)

  <data_table.Table id="like-for-like" table={@table} label="Accuracy by difficulty" cards={false}>
    view cell(row, field) {
      match field {
        "difficulty" => <span>
          "{row.difficulty.label} " <small>{row.difficulty.plays_like}</small>
        </span>
        "before" => <MarksCell marks={row.before}/>
        "after" => <MarksCell marks={row.after}/>
        else => <strong>{words.change(row.change())}</strong>
      }
    }
  </data_table.Table>
  <small>
    "Only matched shots count here: those of the same kind and grade, and within {in_metres(widest_gap)} m in distance. Each counts as the average of its kind from its spot. A shot on an angle is graded by the distance in front from which the goals look as narrow."
  </small>
}

view MarksCell(marks: Marks) {
  <span>
    "{words.accuracy(marks.accuracy())} " <small>{marks.count.with_noun("kick", "kicks")}</small>
  </span>
}

pub view SessionTable(sessions: List<SessionSummary>) {
  live columns = [
    column("day", "Session"),
    column("summary.kicks", "Kicks"),
    column("summary.score.total", "Score"),
    column("summary.goal_percent", "Goals"),
    column("summary.average_metres", "Average distance"),
    column("summary.accuracy", "Accuracy"),
    column("range.metres", "Range"),
  ]
  live table =
    data_table.table(sessions, session => "{session.day}", @columns, default_sort: "-day")

  <data_table.Table id="sessions" table={@table} label="Sessions">
    view cell(session, field) {
      match field {
        "day" => <a href="/?day={session.day}">{locale.date(session.day)}</a>
        "summary.score.total" => "{session.summary.score.written()}"
        "summary.goal_percent" => "{session.summary.goal_percent}%"
        "summary.average_metres" => "{session.summary.average_metres} m"
        "summary.accuracy" => <strong>{words.accuracy(session.summary.accuracy)}</strong>
        "range.metres" => if session.range is some(known) { "{words.range(known)}" } else { "–" }
        else => "{@table.cell_text(session, field)}"
      }
    }
  </data_table.Table>
  if @table.page_count > 1 { <data_table.Footer table={@table}/> }
}
