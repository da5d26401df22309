import random

fn written(number: Int, has_commas: Bool) -> Text {
  if has_commas { number.with_commas() } else { "{number}" }
}

test "a list is read as the numbers that were meant, or else refused" (
  seed: u64,
  has_commas: Bool,
) {
  separator = each(", ", "、", ",")
  var dice = random.new(seed), meant = List<Int>(), parts = List<Text>()
  for _ in 0..=dice.below(3) {
    first = (meant.last() else 0) + 1 + dice.below([9, 900, 9_000, 2_000_000][dice.below(4)])
    last = first + dice.below(3)
    for number in first..=last { meant.push(number) }
    (from, to) = (written(first, has_commas), written(last, has_commas))
    parts.push(if first == last { from } else { "{from}-{to}" })
  }

  read = parse(parts.join(separator)) catch _ {
    // Plain numbers that are clearly apart are never refused.
    expect has_commas or separator == ","
    return
  }

  expect read == meant
}
