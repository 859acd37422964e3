// Writes a trail exactly, in under one character a tick. A skater mostly goes on as they were
// going, so all that's written for a mark is how far it is from that guess.
import codec
import ./run { Mark }

// `start` is where the skater stood before the first tick.
pub fn write(start: Mark, trail: [Mark]) -> Text {
  claim read(start, result) is some(arrived) and arrived == trail
  claim not result.has('.')

  codec.base64_url(to_bytes(to_digits(to_misses(start, trail))))
}

pub fn read(start: Mark, text: Str) -> List<Mark>? {
  from_misses(start, from_digits(from_bytes(try codec.from_base64(text))))
}

// Where the mark at an index would be, if the two before it were simply continued.
fn guess(start: Mark, trail: [Mark], index: Int) -> (Int, Int) {
  last = if index >= 1 { trail[index - 1] } else { start }
  earlier = if index >= 2 { trail[index - 2] } else { start }
  (2 * Int(last.x) - earlier.x, 2 * Int(last.y) - earlier.y)
}

// The misses 0, 1, -1, 2, -2 and so on are numbered from 0, so that a small one has a small number.
fn folded(miss: Int) -> Int {
  if miss > 0 { 2 * miss - 1 } else { -2 * miss }
}

fn unfolded(number: Int) -> Int {
  if number % 2 == 1 { number / 2 + 1 } else { -(number / 2) }
}

// Each mark has a miss across and a miss down.
spec fn describes(misses: [Int], start: Mark, trail: [Mark]) -> Bool {
  misses.size == 2 * trail.size and every i in 0..trail.size {
    misses[2 * i] == folded(trail[i].x - guess(start, trail, i).0)
      and misses[2 * i + 1] == folded(trail[i].y - guess(start, trail, i).1)
  }
}

fn to_misses(start: Mark, trail: [Mark]) -> List<Int> {
  claim describes(result, start, trail) and every miss in result { miss >= 0 }

  var misses = List<Int>()
  for i, mark in trail {
    (x, y) = guess(start, trail, i)
    misses.extend([folded(mark.x - x), folded(mark.y - y)])
  }

  misses
}

fn from_misses(start: Mark, misses: [Int]) -> List<Mark>? {
  claim every sent: List<Mark> {
    if describes(misses, start, sent) { result == sent }
  }

  if misses.size % 2 != 0 { return none }
  var trail = List<Mark>()
  for i in 0..misses.size / 2 {
    invariant every sent: List<Mark> {
      if describes(misses, start, sent) { trail == sent[..i] }
    }

    (x, y) = guess(start, trail, i)
    (across, down) = (unfolded(misses[2 * i]), unfolded(misses[2 * i + 1]))
    trail.push(Mark { x: try i16.of(x + across), y: try i16.of(y + down) })
  }

  trail
}

// A number is the sum of its digits. It has any number of 3s, and then ends with a 0, a 1 or a 2.
type Digit = u8 where it <= 3

spec fn numbers_in(digits: [Digit]) -> [Int] {
  last = digits.last() else return []
  rest = digits[..digits.size - 1]
  if last == 3 { numbers_in(rest) } else { numbers_in(rest) + [unfinished(rest) + last] }
}

spec fn unfinished(digits: [Digit]) -> Int {
  if digits.last() == 3 { unfinished(digits[..digits.size - 1]) + 3 } else { 0 }
}

// Spare 3s fill up the last byte, since they never end a number.
fn to_digits(numbers: [Int]) -> List<Digit> {
  require numbers.all(number => number >= 0)
  claim numbers_in(result) == numbers and result.size % 4 == 0

  var digits = List<Digit>()
  for at, number in numbers {
    for count in 0..number / 3 {
      invariant numbers_in(digits) == numbers[..at] and unfinished(digits) == 3 * count

      digits.push(3)
    }

    digits.push(u8(number % 3))
  }

  while digits.size % 4 != 0 { digits.push(3) }

  digits
}

fn from_digits(digits: [Digit]) -> List<Int> {
  claim result == numbers_in(digits)

  var numbers = List<Int>(), sum = 0
  for at, digit in digits {
    invariant numbers == numbers_in(digits[..at]) and sum == unfinished(digits[..at])

    sum += digit
    if digit < 3 { numbers.push(replace(edit sum, 0)) }
  }

  numbers
}

fn to_bytes(digits: [Digit]) -> List<u8> {
  claim if digits.size % 4 == 0 { from_bytes(result) == digits }

  List.filled_by(digits.size / 4, i => {
    digits[4 * i] * 64 + digits[4 * i + 1] * 16 + digits[4 * i + 2] * 4 + digits[4 * i + 3]
  })
}

fn from_bytes(bytes: [u8]) -> List<Digit> {
  List<Digit>.filled_by(4 * bytes.size, i => (bytes[i / 4] >> (6 - 2 * (i % 4))) & 3)
}
