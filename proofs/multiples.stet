// Lemmas about common divisors and multiples.

part of evenbeats

spec fn is_gcd(a: Int, b: Int, common: Int) -> Bool {
  0 < a <= Int.max_value()
    and 0 < b <= Int.max_value()
    and common > 0
    and a % common == 0
    and b % common == 0
    and every divisor: Int {
      if divisor > 0 and a % divisor == 0 and b % divisor == 0 { common % divisor == 0 }
    }
}

// So many of one number, and so many of another.
spec data Mix { first: Int, second: Int }

// Euclid's algorithm, which finds a mix of two numbers that divides them both.
spec fn bezout(a: Int, b: Int) -> Mix {
  decreases max(b, 0)

  if a <= 0 or b <= 0 { return Mix { first: 1, second: 0 } }
  inner = bezout(b, a % b)
  Mix { first: inner.second, second: inner.first - a / b * inner.second }
}

spec fn mixed(mix: Mix, a: Int, b: Int) -> Int { mix.first * a + mix.second * b }

proof fn bezout_divides(a: Int, b: Int) {
  require a > 0, b >= 0
  decreases b
  claim mixed(bezout(a, b), a, b) > 0
  claim a % mixed(bezout(a, b), a, b) == 0 and b % mixed(bezout(a, b), a, b) == 0

  if b > 0 { bezout_divides(b, a % b) }
}

// The greatest common divisor of two numbers is a mix of them.
spec fn gcd_mix(a: Int, b: Int, common: Int) -> Mix {
  mix = bezout(a, b)
  scale = common / max(mixed(mix, a, b), 1)
  Mix { first: mix.first * scale, second: mix.second * scale }
}

proof fn gcd_is_a_mix(a: Int, b: Int, common: Int) {
  require is_gcd(a, b, common)
  claim mixed(gcd_mix(a, b, common), a, b) == common

  bezout_divides(a, b)
}

// Every common multiple is a multiple of the least one.
proof fn common_multiple_is_multiple(span: Int, a: Int, b: Int, common: Int) {
  require is_gcd(a, b, common), span > 0, span % a == 0, span % b == 0
  claim b / common > 0 and span / a % (b / common) == 0
  claim span % (a * (b / common)) == 0 and span >= a * (b / common)

  gcd_is_a_mix(a, b, common)
  mix = gcd_mix(a, b, common)
  repeats = mix.first * (span / b) + mix.second * (span / a)
  prove span / a == repeats * (b / common)
}
