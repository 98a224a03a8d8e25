import ./samples { on, span, year }

const either_way: List<Span> = [on("2005-03-04"), on("2005-04-03")]

fn named(readings: [Span]) -> Clue { Clue { source: :name(""), readings } }

fn effects(estimate: Estimate) -> List<Effect> { estimate.findings.map(finding => finding.effect) }

test "two readings stay until a clue settles them" {
  var estimate = Estimate.unknown()
  estimate.weigh(named(either_way))
  estimate.weigh(named([year(2005)]))
  estimate.weigh(named([year(1999)]))
  expect estimate.readings == either_way

  estimate.weigh(named([span("2005-04-01", "2005-04-30")]))
  expect estimate.readings == [on("2005-04-03")]
  expect effects(estimate) == [:narrows, :agrees, :conflicts, :narrows]
}

test "the owner's date isn't overruled, or even narrowed" {
  var estimate = Estimate.from_owner(1, [year(1998)])
  estimate.weigh(named([on("1998-01-01")]))
  estimate.weigh(named([year(2005)]))
  expect estimate.readings == [year(1998)]
  expect effects(estimate) == [:narrows, :agrees, :conflicts]
}

test "a clue can settle which way the owner's date is read" {
  var estimate = Estimate.from_owner(1, either_way)
  estimate.weigh(named([span("2005-03-01", "2005-03-31")]))
  expect estimate.readings == [on("2005-03-04")]
}
