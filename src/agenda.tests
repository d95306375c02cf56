import ./samples { phone }

test "a phone is due once, at the last moment that was set for it" {
  var agenda = Agenda.new()
  for (name, moment) in [("ann", 1), ("bob", 2), ("cy", 3), ("di", 4), ("ann", 9)] {
    agenda.set(phone(name), moment)
  }

  agenda.cancel(phone("cy"))
  expect agenda.first_moment() == 2
  expect agenda.take_due(4) == [phone("bob"), phone("di")]
  expect agenda.take_due(9) == [phone("ann")]
  expect agenda.first_moment() is none
}
