// Why trying each shorter term in turn finds the nearest ratio, in its lowest terms.
part of shape

proof fn preference_is_transitive(asked: Ratio, first: Ratio, second: Ratio) {
  claim every third: Ratio {
    if is_preferred(asked, first, second) and is_preferred(asked, second, third) {
      is_preferred(asked, first, third)
    }
  }
}

proof fn lowest_terms_are_preferred(asked: Ratio, ratio: Ratio) {
  require every other: Ratio {
    if other.shorter() <= ratio.shorter() { is_preferred(asked, ratio, other) }
  }

  claim ratio.is_in_lowest_terms()

  spec divisor = ratio.width.gcd(ratio.height)
  spec lowest = Ratio { width: ratio.width / divisor, height: ratio.height / divisor }
  prove ratio.shorter() == divisor * lowest.shorter()
    and ratio.longer() == divisor * lowest.longer()

  // A miss is scaled by the shorter term, so it grows by the same factor.
  prove asked.miss(ratio) == divisor * asked.miss(lowest)

  // The two are just as close, so `ratio` can only be preferred if its terms are no larger.
  prove is_preferred(asked, ratio, lowest)
}
