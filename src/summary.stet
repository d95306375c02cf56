// Counts how the searches of each priority ended.
import unicode
import ./reports { Ending }
import ./search { Priority }

data Counts {
  found: Int = 0,
  no_answer: Int = 0,
  overload: Int = 0,
  searches: Int = 0,
  moments_to_find: i128 = 0,
}

pub type Summary { by_priority: Map<Priority, Counts> }

pub fn Summary.new() -> Summary {
  Summary { by_priority: Map.of(Priority.all.reversed(), priority => (priority, Counts {})) }
}

// A search counts under the priority that it had at its end.
pub fn Summary.add(edit self, ending: Ending) {
  edit counts = @by_priority[ending.priority]
  counts.searches += 1
  match ending.cause {
    :found(_) => {
      counts.found += 1
      counts.moments_to_find += ending.duration
    }
    :gave_up(:no_answer) => counts.no_answer += 1
    :gave_up(:overload) => counts.overload += 1
    :stopped | :detached => {}
  }
}

pub fn Summary.to_table(self) -> Text {
  var rows: List<List<Text>> = [
    ["priority", "searches", "found", "no_answer", "overload", "moments_to_find"],
  ]
  for priority, Counts { searches, found, no_answer, overload, moments_to_find } in @by_priority {
    mean = if found == 0 { "-" } else { (F64(moments_to_find) / F64(found)).to_fixed(1) }
    rows.push([priority.name, "{searches}", "{found}", "{no_answer}", "{overload}", mean])
  }

  unicode.format_table(rows, [:left, :right, :right, :right, :right, :right])
}
