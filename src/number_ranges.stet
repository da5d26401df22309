// Reads puzzle numbers as an editor writes them, such as "101-140, 152".
import calls

const max_number = 9_999_999

// This catches a slip such as "101-14000" before it fills the catalog.
const max_batch = 1_000

const digits = ascii_set("0123456789")

pub fn parse(text: Str) -> List<Int> {
  if may_group_thousands(text) {
    fail refusal("Something like 4,200 could be one number or two. Write it as 4200, or as 4, 200.")
  }

  var numbers = List<Int>()
  for part in text.replace("–", "-").replace("〜", "-").replace("、", ",").split(',') {
    if part.is_blank() { continue }
    (first, last) = parse_range(part)
      else fail refusal("“{part.trim()}” isn't a number, or a range such as 101-140.")
    if numbers.size + (last - first) >= max_batch {
      fail refusal("Add at most 1,000 puzzles at a time.")
    }

    for number in first..=last {
      if numbers.has(number) { fail refusal("No. {number} is listed twice.") }
      numbers.push(number)
    }
  }

  if numbers.is_empty() { fail refusal("Enter at least one number.") }
  numbers
}

// Whether a comma comes between a digit and just three more.
fn may_group_thousands(text: Str) -> Bool {
  parts = text.split(',').list()
  for i in 1..parts.size {
    follows_digit = parts[i - 1].bytes.last() is some('0'..='9')
    if follows_digit and parts[i].bytes.skip(0, digits) == 3 { return true }
  }

  false
}

fn parse_range(text: Str) -> (Int, Int)? {
  (from, to) = text.cut('-')
  first = try from.trim().to_int()
  last = try (to else from).trim().to_int()
  if 1 <= first <= last <= max_number { (first, last) } else { none }
}

fn refusal(message: Str) -> calls.CallError { calls.invalid(message, field: "numbers") }

expect parse("7") == [7]
expect parse(" 101 - 103, 9,") == [101, 102, 103, 9]
expect parse("1〜2、4–5") == [1, 2, 4, 5]
expect parse("1,20,3000、400") == [1, 20, 3000, 400]
expect parse("1-1000").size == 1_000
expect parse("1-1000, 2000") fails e and e.message.contains("at most 1,000")
expect parse("1-3, 3") fails e and e.message == "No. 3 is listed twice."
expect parse(" , ") fails e and e.message == "Enter at least one number."

test "anything else is refused" {
  typed = each("9-7", "0", "-4", "4-", "1-2-3", "1 2", "ten", "10000000", "99999999999999999999")
  expect parse(typed) fails e and e.message.starts_with("“{typed}” isn't a number")
}

test "a number with a comma in it isn't read as two small ones" {
  expect parse("4,200") fails e and e.message.contains("could be one number or two")
}
