{
  "timing": {
    "moment_ms": 100,
    "answer_timeout": 5,
    "patience": {"background": 10, "data": 40, "voice": 120}
  },
  "towers": [
    {"name": "mill", "area": "west", "capacity": 1, "neighbors": ["bridge"]},
    {"name": "bridge", "area": "west", "capacity": 1, "neighbors": ["mill", "market"]},
    {"name": "market", "area": "west", "capacity": 1, "neighbors": ["bridge", "station"]},
    {"name": "station", "area": "east", "capacity": 1, "neighbors": ["market", "harbor"]},
    {"name": "harbor", "area": "east", "capacity": 1, "neighbors": ["station"]}
  ],
  "phones": [
    {"name": "ann", "tower": "mill", "cycle": 16, "offset": 4},
    {"name": "bob", "tower": "mill", "cycle": 16, "offset": 4},
    {"name": "cy", "tower": "mill", "cycle": 16, "offset": 4},
    {"name": "di", "tower": "mill", "cycle": 16, "offset": 4},
    {"name": "ed", "tower": "mill", "cycle": 16, "offset": 12},
    {"name": "flo", "tower": "mill", "cycle": 16, "offset": 12},
    {"name": "gus", "tower": "bridge", "cycle": 16, "offset": 4},
    {"name": "hal", "tower": "bridge", "cycle": 16, "offset": 4},
    {"name": "ida", "tower": "bridge", "cycle": 16, "offset": 4},
    {"name": "jo", "tower": "bridge", "cycle": 16, "offset": 4},
    {"name": "kim", "tower": "bridge", "cycle": 16, "offset": 12},
    {"name": "lee", "tower": "bridge", "cycle": 16, "offset": 12},
    {"name": "max", "tower": "market", "cycle": 16, "offset": 4},
    {"name": "ned", "tower": "market", "cycle": 16, "offset": 4},
    {"name": "oz", "tower": "market", "cycle": 16, "offset": 4},
    {"name": "pam", "tower": "market", "cycle": 16, "offset": 4},
    {"name": "quin", "tower": "market", "cycle": 16, "offset": 12},
    {"name": "ray", "tower": "market", "cycle": 16, "offset": 12},
    {"name": "sue", "tower": "station", "cycle": 16, "offset": 4},
    {"name": "tom", "tower": "station", "cycle": 16, "offset": 4},
    {"name": "uma", "tower": "station", "cycle": 16, "offset": 4},
    {"name": "val", "tower": "station", "cycle": 16, "offset": 4},
    {"name": "wes", "tower": "station", "cycle": 16, "offset": 12},
    {"name": "xia", "tower": "station", "cycle": 16, "offset": 12},
    {"name": "yan", "tower": "harbor", "cycle": 16, "offset": 4},
    {"name": "zoe", "tower": "harbor", "cycle": 16, "offset": 4},
    {"name": "abe", "tower": "harbor", "cycle": 16, "offset": 4},
    {"name": "bea", "tower": "harbor", "cycle": 16, "offset": 4},
    {"name": "cal", "tower": "harbor", "cycle": 16, "offset": 12},
    {"name": "dot", "tower": "harbor", "cycle": 16, "offset": 12}
  ]
}
