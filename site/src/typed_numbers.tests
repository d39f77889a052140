import ./numbers { percent }
import ./rules/money { Percentage }

test "each kind takes both ends of its range, and nothing beyond them or finer than its unit" {
  (kind, texts, ends): (NumberKind, List<Str>, List<Int>) = each(
    (:money(20), ["-0.01", "0", "0.001", "£20", "20.01"], [0, 2000]),
    (:rate, ["-0.01", "0", "0.001", "100%", "100.01"], [0, 10_000]),
    (:count(2, 5), ["1", "2", "2.5", "5.00", "6"], [2, 5]),
    (:chance, ["-1", "0", "0.5", "100%", "101"], [0, 100]),
  )
  expect texts.map(text => kind.read(text)) == [none, ends[0], none, ends[1], none]
}

expect read_hundredths(" £4,500.5 ", :money) == 450_050 and read_hundredths("12.5 %", :rate) == 1250
expect read_hundredths(".2", :rate) == 20 and read_hundredths("7.", :count) == 700

test "what isn't plainly a number is refused" {
  expect read_hundredths(
    each("", "£", ".", "12,50", "-5", "1.005", "1e3", "1.2.3", "9".repeat(30)),
    each(Measure.all),
  ) is none
}

test "what the page writes reads back" (pence: u32) {
  expect read_hundredths(pounds(Pounds.units(pence)), :money) == Int(pence)
  expect read_hundredths(percent(Percentage.units(pence)), :rate) == Int(pence)
}

// Every text of up to `size` of these characters.
fn all_texts(characters: Str, size: Int) -> List<Text> {
  if size == 0 { return [""] }
  shorter = all_texts(characters, size - 1)
  var texts: List<Text> = [""]
  for first in characters.chars {
    for rest in shorter { texts.push("{first}{rest}") }
  }

  texts
}

// Each way of writing these pounds and pence, with the pounds in up to eight characters.
fn plain_spellings(whole: Int, pence: Int) -> List<Text> {
  var fronts: List<Text> = [whole.with_commas()], backs: List<Text> = [".{pence.zero_pad(2)}"]
  for width in 1..=8 { fronts.push(whole.zero_pad(width)) }
  if pence % 10 == 0 { backs.push(".{pence / 10}") }
  spellings = if whole == 0 { copy backs } else { List<Text>() }
  if pence == 0 { backs.append(["", "."]) }
  spellings + fronts.flat_map(front => backs.map(back => front + back))
}

// The answers come from writing numbers and not from reading them, so they share no slip with the
// code.
test "a text is read just when it's a plain way to write a number, and then as that number" {
  set_time_limit(2m)
  var plain = Map<Text, Int>()
  for whole in all_texts("07", 8).filter_map(digits => digits.to_int()) {
    for pence in [0, 7, 70, 77] {
      for text in plain_spellings(whole, pence) { plain[text] = whole * 100 + pence }
    }
  }

  texts = all_texts("07,.", 8) + all_texts("07.e+-_", 5)
  expect texts.filter(text => read_hundredths(text, :money) != plain.get(text)) == []
}

type Pence = Int where 0 <= it < 100

test "so is a larger one, unless it has a third decimal" (whole: u32, pence: Pence) {
  for text in plain_spellings(whole, pence) {
    expect read_hundredths(text, :money) == Int(whole) * 100 + pence
  }

  expect read_hundredths("{Int(whole).with_commas()}.{pence.zero_pad(2)}0", :money) is none
}
