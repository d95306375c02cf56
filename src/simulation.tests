import ./samples { town }

fn reports_of(net: Network, traffic: Traffic) -> List<Report> {
  var told = List<Report>()
  run(net, traffic, report => told.push(report))
  told
}

test "every arrival is in the report of exactly one search's end" (seed: Int) {
  told = reports_of(town(), Traffic { moments: 50, rate: 2.0, seed })
  expect told.sum(report => if report.news is :ended(ending) { ending.arrivals } else { 0 }) == 100
}

test "a phone answers only at a tower that paged it, and never too late" (seed: Int) {
  net = town()
  told = reports_of(net, Traffic { moments: 100, rate: 0.5, seed })
  for report in told {
    expect report.news is not :seen(_)
    if report.news is :ended(ending) and ending.cause is :found(tower) {
      expect told.any(page => {
        page.phone == report.phone
          and page.news == :paged(tower)
          and 1 <= report.moment - page.moment <= net.timing.answer_timeout
      })
    }
  }
}

test "a network with no phones has no traffic" {
  net = network.parse(`{"towers": [], "phones": []}`)
  expect reports_of(net, Traffic { moments: 5, rate: 1.0, seed: 1 }).is_empty()
}
