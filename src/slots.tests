import ./samples { phone, tower, town }

fn page(who: Str, at: Str) -> Page { Page { phone: phone(who), tower: tower(at) } }

test "each tower takes pages until its own slot is full" {
  net = town()
  var slots = Slots.new(net, 1)
  expect slots.book(page("ann", "b")) and slots.book(page("bob", "b"))
  expect not slots.book(page("cy", "b"))
  expect slots.book(page("cy", "a"))
  expect slots.pages == [page("ann", "b"), page("bob", "b"), page("cy", "a")]
}

test "a tower with no capacity carries nothing" {
  net = town()
  var slots = Slots.new(net, 1)
  expect not slots.book(page("ann", "d")) and slots.pages.is_empty()
}
