import ./samples { tower }

test "each ending is counted under its priority, and only finds go into the mean" {
  var summary = Summary.new()
  voice = Ending { cause: :found(tower("a")), priority: :voice, arrivals: 2, duration: 3 }
  summary.add(voice)
  summary.add(Ending { ..voice, duration: 4 })
  summary.add(Ending { ..voice, cause: :gave_up(:no_answer), duration: 90 })
  summary.add(Ending { ..voice, cause: :gave_up(:overload), priority: :background })
  expect summary.to_table() == """
    priority    searches  found  no_answer  overload  moments_to_find
    voice              3      2          1         0              3.5
    data               0      0          0         0                -
    background         1      0          0         1                -

    """
}
