// Why folder.stet's keys put numbers in order.
part of folder

proof fn key_around_number(stem: [u8], digits: [u8], rest: [u8]) {
  require is_whole_number(stem, digits, rest)

  claim key_of(stem + digits + rest) == key_of(stem) + (key_of_run(digits) + key_of(rest))

  keys_join(stem, digits + rest)
  first_run(digits, digits.size)
}

proof fn keys_join(a: [u8], b: [u8]) {
  require a.is_empty() or b.is_empty() or a[a.size - 1].is_digit() != b[0].is_digit()
  decreases a.size

  claim key_of(a + b) == key_of(a) + key_of(b)

  if a.size > 0 and b.size > 0 {
    end = a.find_where(byte => byte.is_digit() != a[0].is_digit()) else a.size
    first_run(a, end)
    keys_join(a[end..], b)
  }
}

proof fn first_run(name: [u8], end: Int) {
  require 0 < end <= name.size
  require every at in 0..end { name[at].is_digit() == name[0].is_digit() }
  require end == name.size or name[end].is_digit() != name[0].is_digit()

  claim key_of(name) == key_of_run(name[..end]) + key_of(name[end..])
}

proof fn number_keys_are_ordered(a: [u8], a_rest: [Int], b: [u8], b_rest: [Int]) {
  require is_number(a), is_number(b), value_of_digits(a, 10) < value_of_digits(b, 10)

  claim key_of_run(a) + a_rest < key_of_run(b) + b_rest

  x = a[a.skip(0, "0")..]
  y = b[b.skip(0, "0")..]
  zeros_are_ignored(a, a.skip(0, "0"))
  zeros_are_ignored(b, b.skip(0, "0"))
  if x.size > y.size { longer_is_larger(x, y) }
  if x.size == y.size { digits_are_ordered(x, a_rest, y, b_rest) }
}

proof fn zeros_are_ignored(digits: [u8], zeros: Int) {
  require 0 <= zeros <= digits.size, every at in 0..zeros { digits[at] == '0' }
  decreases digits.size

  claim value_of_digits(digits, 10) == value_of_digits(digits[zeros..], 10)

  if digits.size > 0 {
    zeros_are_ignored(digits[..digits.size - 1], min(zeros, digits.size - 1))
  }
}

proof fn longer_is_larger(a: [u8], b: [u8]) {
  require are_digits(a), are_digits(b), a.size > b.size, a[0] != '0'
  decreases a.size

  claim value_of_digits(a, 10) > value_of_digits(b, 10)

  if a.size > 1 { longer_is_larger(a[..a.size - 1], b[..max(b.size - 1, 0)]) }
}

proof fn digits_are_ordered(a: [u8], a_rest: [Int], b: [u8], b_rest: [Int]) {
  require are_digits(a), are_digits(b), a.size == b.size
  decreases a.size

  claim if value_of_digits(a, 10) == value_of_digits(b, 10) { a == b }
  claim if value_of_digits(a, 10) < value_of_digits(b, 10) {
    a.map(byte => Int(byte)) + a_rest < b.map(byte => Int(byte)) + b_rest
  }

  if a.size > 0 {
    last = a.size - 1
    a_end = [Int(a[last])] + a_rest
    b_end = [Int(b[last])] + b_rest
    digits_are_ordered(a[..last], a_end, b[..last], b_end)
  }
}

proof fn keys_can_be_sorted(files: [File]) {
  claim is_strict_weak_order(files, (a, b) => a.key < b.key)
}
