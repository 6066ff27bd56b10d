// Ready-made sets of clauses to begin from.
import ./clause { Action, Audience, Clause }

pub table Preset | label: Str            | detail: Str {
  steady         | "Steady appeal"       | "Around what each person usually gives"
  stretch        | "Final-week stretch"  | "A step above everyone's largest gift"
  win_back       | "Win back the lapsed" | "A gentle ask, after four quiet months"
  blank          | "Blank page"          | "No clauses at all"
}

pub fn Preset.clauses(self) -> List<Clause> {
  match self {
    :steady => numbered([
      (:skip, :recent(14)),
      (:start_from(:typical), :everyone),
      (:start_at(25), :no_gift),
      (:scale(75), :lapsed(180)),
      (:spread([100, 150, 250]), :everyone),
      (:round(:nearest), :everyone),
    ])
    :stretch => numbered([
      (:skip, :recent(3)),
      (:start_from(:largest), :everyone),
      (:start_at(25), :no_gift),
      (:scale(125), :repeat),
      (:spread([110, 175, 300]), :everyone),
      (:round(:up), :everyone),
    ])
    :win_back => numbered([
      (:skip, :recent(120)),
      (:skip, :no_gift),
      (:start_from(:latest), :everyone),
      (:spread([50, 100, 150]), :everyone),
      (:round(:down), :everyone),
    ])
    :blank => []
  }
}

fn numbered(parts: [(Action, Audience)]) -> List<Clause> {
  List.filled_by(parts.size, id => Clause { id, action: parts[id].0, audience: parts[id].1 })
}
