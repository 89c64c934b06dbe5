// Lemmas for hours.stet.
part of hours

proof fn daylight_adds_up(from: Size, until: Size) {
  decreases until
  claim if from <= until {
    measures.daylight_between(from, until) == daylight_before(until) - daylight_before(from)
  }

  if from < until { daylight_adds_up(from, until - 1) }
}
