// How the picture tells the two skiers apart.
import ./race { Race, Run }

pub table Role | color: Literal | title: Str | habit: Str {
  planner      | "#0a9a84"      | "Planner"  | "looks down the whole course"
  aimer        | "#f2740d"      | "Aimer"    | "points straight at each gate"
}

pub fn Role.run(self, race: Race) -> read Run {
  match self {
    :planner => race.planner
    :aimer => race.aimer
  }
}
