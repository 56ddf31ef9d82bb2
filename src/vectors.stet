// Single vector instructions, each with a claim about its lanes. Sums wrap, and so need no guard.
part of bands

type Signed = [i16; lanes]
type Unsigned = [u16; lanes]

inline fn store<T: Plain + Equal>(edit place: [T; lanes], vector: [T; lanes]) {
  claim place == vector

  for k in 0..lanes { place[k] = vector[k] }
}

inline fn widened(levels: [u8; lanes]) -> Signed {
  claim every k in 0..lanes { result[k] == levels[k] }

  var wide = [i16(0); lanes]
  for k in 0..lanes { wide[k] = i16(levels[k]) }
  wide
}

inline fn sizes_of(vector: Signed) -> Unsigned {
  claim every k in 0..lanes { result[k] == Int(vector[k]).abs() }

  var sizes = [u16(0); lanes]
  for k in 0..lanes { sizes[k] = vector[k].abs() }
  sizes
}

inline fn plus(a: Signed, b: Signed) -> Signed {
  claim every k in 0..lanes { result[k] == i16.wrap(a[k] + b[k]) }

  var sum = [i16(0); lanes]
  for k in 0..lanes { sum[k] = a[k] +% b[k] }
  sum
}

inline fn minus(a: Signed, b: Signed) -> Signed {
  claim every k in 0..lanes { result[k] == i16.wrap(a[k] - b[k]) }

  var rest = [i16(0); lanes]
  for k in 0..lanes { rest[k] = a[k] -% b[k] }
  rest
}

inline fn plus_sizes(a: Unsigned, b: Unsigned) -> Unsigned {
  claim every k in 0..lanes { result[k] == u16.wrap(a[k] + b[k]) }

  var sum = [u16(0); lanes]
  for k in 0..lanes { sum[k] = a[k] +% b[k] }
  sum
}

inline fn minus_sizes(a: Unsigned, b: Unsigned) -> Unsigned {
  claim every k in 0..lanes { result[k] == u16.wrap(a[k] - b[k]) }

  var rest = [u16(0); lanes]
  for k in 0..lanes { rest[k] = a[k] -% b[k] }
  rest
}
