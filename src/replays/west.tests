// What the tests in this folder share. They run whole replays in the west of examples/town.json,
// where mill, bridge and market are in a row.
import json
import server/scenarios { CommandResult, run_command }
import ../main
import ../network { Name, Patience, PhonePlan, Plan, Rest, Span, Timing, TowerPlan }

pub fn west(capacities: [Size; 3], phones: [PhonePlan]) -> Plan {
  patience = Patience { background: 10, data: 40, voice: 120 }
  towers: List<TowerPlan> = [
    TowerPlan { name: "mill", area: "west", capacity: capacities[0], neighbors: ["bridge"] },
    TowerPlan {
      name: "bridge",
      area: "west",
      capacity: capacities[1],
      neighbors: ["mill", "market"],
    },
    TowerPlan { name: "market", area: "west", capacity: capacities[2], neighbors: ["bridge"] },
  ]
  Plan { timing: Timing { answer_timeout: 5, patience }, towers, phones }
}

pub fn west_with_rest(rest: Rest, phones: [PhonePlan]) -> Plan {
  var plan = west([1, 1, 1], phones)
  plan.timing.rest = rest
  plan
}

pub fn phone(name: Name, tower: Name, cycle: Span, offset: Size) -> PhonePlan {
  PhonePlan { name, tower, cycle, offset }
}

pub fn ann() -> PhonePlan { phone("ann", "mill", 16, 4) }

// The lines of a search for Ann that starts at moment 0, finds room at every tower and gets no
// answer. Its last attempt times out at 41.
pub const anns_three_attempts = """
  4 page ann mill
  9 widen ann neighbors
  20 page ann mill
  20 page ann bridge
  25 widen ann area
  36 page ann mill
  36 page ann bridge
  36 page ann market
  """

// An item of `lines` may hold several.
pub fn expect_replay(plan: Plan, input: Str, lines: [Str]) {
  file = json.encode(plan)
  scenarios.run(main.main, autostart: false, files: [("net", file.bytes)], () => {
    expect run_command("replay net -", input: input)
      == CommandResult { stdout: lines.join("\n") + "\n" }
  })
}
