import ./names { Names }
import ./samples { phone, tower, town, town_json, town_json_with_rest }

// Returns what's wrong with the sample once `from` is replaced by `to`.
fn problem(from: Str, to: Str) -> Text {
  _ = parse(town_json.replace(from, to)) catch e { return "{e}" }
  "nothing"
}

test "towers know their neighbors and their area" {
  net = town()
  expect net.towers[tower("c")].neighbors == [tower("b"), tower("d")]
  expect net.area_of(tower("c")) == [tower("a"), tower("b"), tower("c")]
  expect net.phones[phone("di")].first_tower == tower("d")
  expect Names.of(net).phone("a") is none
}

test "names have to be single words that differ and are known" {
  expect problem(`"name": "b"`, `"name": "a"`) == "two towers are named a"
  expect problem(`"bob"`, `"ann"`) == "two phones are named ann"
  expect problem(`["b"]`, `["x"]`) == "no tower is named x"
  expect problem(`"tower": "d"`, `"tower": "x"`) == "no tower is named x"
  expect problem(`"bob"`, each(`""`, `"b b"`, `"b\nb"`, `"b\u001b"`)).ends_with("must be one word")
}

test "a tower is listed as a neighbor at most once, and not as its own" {
  expect problem(`["b"]`, each(`["a"]`, `["b", "b"]`))
    == "tower a lists itself as a neighbor, or lists one twice"
}

test "numbers are checked, and a misspelled field is refused" {
  expect problem(`"offset": 1`, `"offset": 4`).ends_with("offset must be less than cycle")
  expect problem(`"data": 8`, `"data": 4`).ends_with("must rise from background to data to voice")
  expect problem(`"cycle": 4`, `"cycle": 0`).contains("phones[0].cycle")
  expect problem(`"capacity": 1`, `"capacity": -1`).contains("towers[0].capacity")
  expect problem("neighbors", "neighbours").contains("neighbours")
}

test "a rest is a whole number from 0 to a billion, and a message about any other names it" {
  for rest in [0, 1, 1_000_000_000] {
    expect parse(town_json_with_rest("{rest}")).timing.rest == rest
  }

  bad = each("-1", "1000000001", "99999999999999999999", "1.5", `"5"`, "null", "true", "[]")
  expect problem(`"moment_ms"`, "\"rest\": {bad}, \"moment_ms\"").contains("timing.rest")
}

test "the timings default to those in README.md" {
  patience = Patience { background: 200, data: 500, voice: 1500 }
  expect parse(`{"towers": [], "phones": []}`).timing
    == Timing { moment_ms: 10, answer_timeout: 20, patience, rest: 0 }
}

test "the next listening moment may be the present one" {
  listening = Listening { cycle: 4, offset: 1 }
  expect [0, 1, 2, 5, 6].map(from => listening.next(from)) == [1, 1, 5, 5, 9]
}
