// Why `has_finite_order` is exact.
part of orders

// A matrix whose entries have no limit. Each is named by its row and then its column.
pub spec data Square {
  xx: Int,
  xy: Int,
  xz: Int,
  yx: Int,
  yy: Int,
  yz: Int,
  zx: Int,
  zy: Int,
  zz: Int,
}

spec data Repeats { count: Int }

// Repeating the matrix gives the identity, sooner or later.
pub spec fn comes_back(m: Square) -> Bool {
  opaque
  any repeats: Repeats { repeats.count >= 1 and power(m, repeats.count) == one() }
}

pub spec fn square_of(m: Matrix) -> Square {
  Square {
    xx: m.x.x,
    xy: m.x.y,
    xz: m.x.z,
    yx: m.y.x,
    yy: m.y.y,
    yz: m.y.z,
    zx: m.z.x,
    zy: m.z.y,
    zz: m.z.z,
  }
}

spec fn one() -> Square {
  Square { xx: 1, xy: 0, xz: 0, yx: 0, yy: 1, yz: 0, zx: 0, zy: 0, zz: 1 }
}

spec fn times(a: Square, b: Square) -> Square {
  opaque
  Square {
    xx: a.xx * b.xx + a.xy * b.yx + a.xz * b.zx,
    xy: a.xx * b.xy + a.xy * b.yy + a.xz * b.zy,
    xz: a.xx * b.xz + a.xy * b.yz + a.xz * b.zz,
    yx: a.yx * b.xx + a.yy * b.yx + a.yz * b.zx,
    yy: a.yx * b.xy + a.yy * b.yy + a.yz * b.zy,
    yz: a.yx * b.xz + a.yy * b.yz + a.yz * b.zz,
    zx: a.zx * b.xx + a.zy * b.yx + a.zz * b.zx,
    zy: a.zx * b.xy + a.zy * b.yy + a.zz * b.zy,
    zz: a.zx * b.xz + a.zy * b.yz + a.zz * b.zz,
  }
}

spec fn power(m: Square, n: Int) -> Square {
  if n <= 0 { one() } else { times(power(m, n - 1), m) }
}

// The coefficients of a characteristic polynomial. `minors` is the sum of the diagonal's minors.
spec data Character { trace: Int, minors: Int, determinant: Int }

spec fn character(m: Square) -> Character {
  opaque
  Character {
    trace: m.xx + m.yy + m.zz,
    minors: m.yy * m.zz - m.yz * m.zy + m.xx * m.zz - m.xz * m.zx + m.xx * m.yy - m.xy * m.yx,
    determinant: m.xx * (m.yy * m.zz - m.yz * m.zy)
      - m.xy * (m.yx * m.zz - m.yz * m.zx)
      + m.xz * (m.yx * m.zy - m.yy * m.zx),
  }
}

spec fn keeps_volume(m: Square) -> Bool { character(m).determinant is 1 | -1 }

// A threefold, fourfold or sixfold rotation has this character, with or without an inversion.
spec fn is_turn(c: Character) -> Bool {
  0 <= c.minors <= 2 and c.minors == if c.determinant < 0 { -c.trace } else { c.trace }
}

proof fn order_test_is_exact(m: Square) {
  require keeps_volume(m)
  claim comes_back(m) == (is_turn(character(m)) or times(m, m) == one())

  if is_turn(character(m)) { turn_comes_back(m) }
  if times(m, m) == one() { comes_back_after(m, Repeats { count: 2 }) }

  prove every repeats: Repeats {
    if repeats.count >= 1 and power(m, repeats.count) == one() {
      is_turn(character(m)) or times(m, m) == one()
    }
  } by {
    nothing_else_comes_back(m, repeats.count)
  }
}

proof fn comes_back_after(m: Square, repeats: Repeats) {
  require repeats.count >= 1, power(m, repeats.count) == one()
  claim comes_back(m)
}

proof fn one_changes_nothing(m: Square) { claim times(one(), m) == m and times(m, one()) == m }

proof fn times_associates(a: Square, b: Square, c: Square) {
  claim times(times(a, b), c) == times(a, times(b, c))
}

proof fn determinants_multiply(a: Square, b: Square) {
  claim character(times(a, b)).determinant == character(a).determinant * character(b).determinant
}

proof fn powers_add(m: Square, i: Int, j: Int) {
  require i >= 0, j >= 0
  claim power(m, i + j) == times(power(m, i), power(m, j))

  if j > 0 {
    powers_add(m, i, j - 1)
    times_associates(power(m, i), power(m, j - 1), m)
  }
}

proof fn powers_of_square(m: Square, n: Int) {
  require n >= 0
  claim power(times(m, m), n) == power(m, 2 * n)

  if n > 0 {
    powers_of_square(m, n - 1)
    times_associates(power(m, 2 * n - 2), m, m)
  }
}

proof fn square_comes_back(m: Square, n: Int) {
  require n >= 1, power(m, n) == one()
  claim power(times(m, m), n) == one()

  powers_of_square(m, n)
  powers_add(m, n, n)
}

// By the Cayley-Hamilton theorem, each power of m is a mix of the identity, m and its square.
spec data Mix { ones: Int, firsts: Int, seconds: Int }

spec fn mixed(mix: Mix, m: Square) -> Square {
  opaque
  s = times(m, m)
  Square {
    xx: mix.ones + mix.firsts * m.xx + mix.seconds * s.xx,
    xy: mix.firsts * m.xy + mix.seconds * s.xy,
    xz: mix.firsts * m.xz + mix.seconds * s.xz,
    yx: mix.firsts * m.yx + mix.seconds * s.yx,
    yy: mix.ones + mix.firsts * m.yy + mix.seconds * s.yy,
    yz: mix.firsts * m.yz + mix.seconds * s.yz,
    zx: mix.firsts * m.zx + mix.seconds * s.zx,
    zy: mix.firsts * m.zy + mix.seconds * s.zy,
    zz: mix.ones + mix.firsts * m.zz + mix.seconds * s.zz,
  }
}

spec fn next_mix(c: Character, mix: Mix) -> Mix {
  Mix {
    ones: mix.seconds * c.determinant,
    firsts: mix.ones - mix.seconds * c.minors,
    seconds: mix.firsts + mix.seconds * c.trace,
  }
}

spec fn mix_for(c: Character, n: Int) -> Mix {
  if n <= 0 { Mix { ones: 1, firsts: 0, seconds: 0 } } else { next_mix(c, mix_for(c, n - 1)) }
}

proof fn cayley_hamilton(m: Square, mix: Mix) {
  claim times(mixed(mix, m), m) == mixed(next_mix(character(m), mix), m)
}

proof fn power_is_mixed(m: Square, n: Int) {
  require n >= 0
  claim power(m, n) == mixed(mix_for(character(m), n), m)

  if n > 0 {
    power_is_mixed(m, n - 1)
    cayley_hamilton(m, mix_for(character(m), n - 1))
  }
}

proof fn turn_comes_back(m: Square) {
  require keeps_volume(m), is_turn(character(m))
  claim comes_back(m)

  twelfth_mix_of_turn(character(m))
  power_is_mixed(m, 12)
}

proof fn twelfth_mix_of_turn(c: Character) {
  require c.determinant is 1 | -1, is_turn(c)
  claim mix_for(c, 12) == mix_for(c, 0) by { cases c.minors }
}

// The powers of a matrix that comes back have only so many characters. But once a character's
// height is 4, each squaring raises it. That leaves a few to go through.
spec fn height(c: Character) -> Int { max(c.trace.abs(), c.minors.abs()) }

spec fn squared(c: Character) -> Character {
  Character {
    trace: c.trace * c.trace - 2 * c.minors,
    minors: c.minors * c.minors - 2 * c.determinant * c.trace,
    determinant: c.determinant * c.determinant,
  }
}

proof fn character_of_square(m: Square) { claim character(times(m, m)) == squared(character(m)) }

proof fn squaring_raises(c: Character) {
  require c.determinant is 1 | -1, height(c) >= 4
  claim height(squared(c)) > height(c) and squared(c).determinant == 1
}

spec fn greatest_height(m: Square, n: Int) -> Int {
  claim every k in 0..n { height(character(power(m, k))) <= result }

  if n <= 0 {
    0
  } else {
    max(greatest_height(m, n - 1), height(character(power(m, n - 1))))
  }
}

proof fn heights_are_bounded(m: Square, n: Int, k: Int) {
  require n >= 1, power(m, n) == one(), k >= 0
  claim height(character(power(m, k))) <= greatest_height(m, n)
  decreases k

  if k >= n {
    heights_are_bounded(m, n, k - n)
    powers_add(m, k - n, n)
  }
}

proof fn heights_are_low(m: Square, n: Int, k: Int) {
  require n >= 1, power(m, n) == one(), k >= 0, keeps_volume(power(m, k))
  claim height(character(power(m, k))) <= 3
  decreases greatest_height(m, n) - height(character(power(m, k)))

  if height(character(power(m, k))) >= 4 {
    powers_add(m, k, k)
    character_of_square(power(m, k))
    squaring_raises(character(power(m, k)))
    heights_are_bounded(m, n, k + k)
    heights_are_low(m, n, k + k)
  }
}

// If m comes back after n repeats, so does its square, and so the same goes for that.
proof fn square_is_low_too(m: Square, n: Int) {
  require n >= 1, power(m, n) == one(), keeps_volume(m)
  claim height(character(m)) <= 3 and character(times(m, m)) == squared(character(m))
  claim power(times(m, m), n) == one() and keeps_volume(times(m, m))

  heights_are_low(m, n, 1)
  character_of_square(m)
  square_comes_back(m, n)
}

spec fn character_of_one() -> Character { Character { trace: 3, minors: 3, determinant: 1 } }

proof fn low_characters(c: Character) {
  require c.determinant is 1 | -1, -3 <= c.trace <= 3, -3 <= c.minors <= 3
  require height(squared(c)) <= 3, height(squared(squared(c))) <= 3
  require height(squared(squared(squared(c)))) <= 3
  claim is_turn(c) or squared(c) == character_of_one()
}

proof fn nothing_else_comes_back(m: Square, n: Int) {
  require n >= 1, power(m, n) == one(), keeps_volume(m)
  claim is_turn(character(m)) or times(m, m) == one()

  spec second = times(m, m)
  spec fourth = times(second, second)
  square_is_low_too(m, n)
  square_is_low_too(second, n)
  square_is_low_too(fourth, n)
  square_is_low_too(times(fourth, fourth), n)
  low_characters(character(m))
  if character(second) == character_of_one() { no_shear_comes_back(second, n) }
}

// Only a shear shares the identity's character, and each repeat takes a shear further away.
proof fn no_shear_comes_back(m: Square, n: Int) {
  require n >= 1, power(m, n) == one(), character(m) == character_of_one()
  claim m == one()

  spec mix = mix_for(character_of_one(), n)
  spec s = times(m, m)
  shear_mix(n)
  power_is_mixed(m, n)
  cayley_hamilton(m, mix)
  one_changes_nothing(m)
  prove mixed(mix, m) == one() and mixed(next_mix(character_of_one(), mix), m) == m
  entry_stays(mix, n, 1, m.xx, s.xx)
  entry_stays(mix, n, 0, m.xy, s.xy)
  entry_stays(mix, n, 0, m.xz, s.xz)
  entry_stays(mix, n, 0, m.yx, s.yx)
  entry_stays(mix, n, 1, m.yy, s.yy)
  entry_stays(mix, n, 0, m.yz, s.yz)
  entry_stays(mix, n, 0, m.zx, s.zx)
  entry_stays(mix, n, 0, m.zy, s.zy)
  entry_stays(mix, n, 1, m.zz, s.zz)
}

proof fn shear_mix(n: Int) {
  require n >= 0

  spec mix = mix_for(character_of_one(), n)
  claim mix.ones + mix.firsts + mix.seconds == 1 and mix.firsts + 2 * mix.seconds == n

  if n > 0 { shear_mix(n - 1) }
}

// `a`, `b` and `c` are the entries at one place in the identity, a shear and its square.
proof fn entry_stays(mix: Mix, n: Int, a: Int, b: Int, c: Int) {
  require n >= 1, mix.ones + mix.firsts + mix.seconds == 1, mix.firsts + 2 * mix.seconds == n

  spec next = next_mix(character_of_one(), mix)

  require mix.ones * a + mix.firsts * b + mix.seconds * c == a
  require next.ones * a + next.firsts * b + next.seconds * c == b

  claim a == b

  // Subtracting the two equations shows that the entry changes by the same amount at each repeat.
  // After n repeats it's back, so that amount is nothing.
  prove n * (c - 2 * b + a) == 0
  prove n * (b - a) == 0
}

proof fn matrix_of_product(a: Symmetry, b: Symmetry) {
  claim square_of(compose(a, b).matrix) == times(square_of(a.matrix), square_of(b.matrix))
  claim keeps_volume(square_of(compose(a, b).matrix))

  determinants_multiply(square_of(a.matrix), square_of(b.matrix))
}

// So a pair needn't be multiplied in both orders, nor an operation by itself.
proof fn other_products_come_back(a: Square, b: Square) {
  require keeps_volume(a), keeps_volume(b)
  claim if comes_back(a) { comes_back(times(a, a)) }
  claim if comes_back(times(a, b)) { comes_back(times(b, a)) }

  prove every repeats: Repeats {
    if repeats.count >= 1 and power(a, repeats.count) == one() { comes_back(times(a, a)) }
  } by {
    square_comes_back(a, repeats.count)
  }

  prove every repeats: Repeats {
    if repeats.count >= 1 and power(times(a, b), repeats.count) == one() { comes_back(times(b, a)) }
  } by {
    powers_swap(a, b, repeats.count)
    only_one_changes_nothing(power(times(b, a), repeats.count), b)
  }
}

proof fn powers_swap(a: Square, b: Square, n: Int) {
  require n >= 0
  claim times(power(times(b, a), n), b) == times(b, power(times(a, b), n))

  if n > 0 {
    powers_swap(a, b, n - 1)
    times_associates(power(times(b, a), n - 1), times(b, a), b)
    times_associates(power(times(b, a), n - 1), b, times(a, b))
    times_associates(b, power(times(a, b), n - 1), times(a, b))
  }
}

proof fn only_one_changes_nothing(a: Square, b: Square) {
  require keeps_volume(b), times(a, b) == b
  claim a == one()

  spec c = character(b)
  spec mix = Mix {
    ones: c.minors * c.determinant,
    firsts: -c.trace * c.determinant,
    seconds: c.determinant,
  }

  spec inverse = mixed(mix, b)
  cayley_hamilton(b, mix)
  mix_commutes(b, mix)
  prove times(b, inverse) == one()
  times_associates(a, b, inverse)
}

proof fn mix_commutes(m: Square, mix: Mix) {
  claim times(m, mixed(mix, m)) == times(mixed(mix, m), m)
}
