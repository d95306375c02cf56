// A small network that the tests share.
import ./names { Names }
import ./network { Network, PhoneId, TowerId }

// The towers a, b and c are in a row in one area, and d is next to c in another. It's out of
// service.
pub const town_json = """
  \{
    "timing": \{
      "moment_ms": 1000,
      "answer_timeout": 3,
      "patience": \{"background": 4, "data": 8, "voice": 12}
    },
    "towers": [
      \{"name": "a", "area": "west", "capacity": 1, "neighbors": ["b"]},
      \{"name": "b", "area": "west", "capacity": 2, "neighbors": ["a", "c"]},
      \{"name": "c", "area": "west", "capacity": 1, "neighbors": ["b", "d"]},
      \{"name": "d", "area": "east", "capacity": 0, "neighbors": ["c"]}
    ],
    "phones": [
      \{"name": "ann", "tower": "a", "cycle": 4, "offset": 1},
      \{"name": "bob", "tower": "a", "cycle": 4, "offset": 1},
      \{"name": "cy", "tower": "a", "cycle": 4, "offset": 1},
      \{"name": "di", "tower": "d", "cycle": 2, "offset": 0},
      \{"name": "ed", "tower": "d", "cycle": 50, "offset": 0}
    ]
  }
  """

pub fn town() -> Network {
  network.parse(town_json) catch e { panic("the sample is valid: {e}") }
}

pub fn town_json_with_rest(rest: Str) -> Text {
  town_json.replace(`"moment_ms"`, "\"rest\": {rest}, \"moment_ms\"")
}

pub fn tower(name: Str) -> TowerId { Names.of(town()).tower(name) else panic("no such tower") }
pub fn phone(name: Str) -> PhoneId { Names.of(town()).phone(name) else panic("no such phone") }
