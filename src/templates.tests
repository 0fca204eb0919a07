const big: List<u32> = [1]
const body: List<u32> = [2]

fn matching(first: [Part], second: [Part], slots: [Slot]) -> List<Size>? {
  var budget = 10_000
  overrides_to_match(first, second, slots, edit budget)
}

fn marking(word: List<u32>) -> Slot { Slot { adopted: [big, word], otherwise: [word] } }

test "an override can make one name say another's words" {
  expect matching([:slot(0)], [:word(big), :word(body)], [marking(body)]) == [0]
  expect matching([:slot(0)], [:word(body)], [marking(body)]) == []
  expect matching([:slot(0)], [:word(body), :word(big)], [marking(body)]) is none
}

test "an override is adopted for both names, or for neither" {
  expect matching([:slot(0)], [:word(big), :slot(0)], [marking(body)]) is none
}

test "slots that both names start with cost little, and too many others stop the search" {
  slots = List.filled(80, marking(body))
  first = List.filled_by(40, index => Part.slot(index))
  second = List.filled_by(40, index => Part.slot(40 + index))
  expect matching(first, first + [:word(big)], slots) is none
  expect matching(first, second + [:word(big)], slots) fails TooMuchWork {}
}

// With just two words and four slots, generated templates often match.
type Short = List<Bool> where it.size <= 2
type Code = Int where 0 <= it < 6
type Codes = List<Code> where it.size <= 4

fn words_of(short: Short) -> Sound {
  short.map(is_big => if is_big { big } else { body })
}

fn template_of(codes: Codes) -> Template {
  codes.map(code => if code < 4 { Part.slot(code) } else { Part.word([u32(code - 3)]) })
}

fn plainly_said(template: [Part], slots: [Slot], adopted: [Size]) -> Sound {
  template.flat_map(part => match part {
    :word(word) => [word]
    :slot(index) if not adopted.has(index) and slots[index].otherwise is some(words) => words
    :slot(index) => slots[index].adopted
  })
}

test "matching templates agrees with trying every choice, and names no override that isn't needed" (
  generated: [(Short, Short?); 4],
  codes: [Codes; 6],
) {
  slots = generated.map(((adopted, otherwise)) => {
    Slot { adopted: words_of(adopted), otherwise: otherwise.map(short => words_of(short)) }
  })

  choices = List.filled_by(
    16,
    bits => List<Size>.filled_by(4, at => at).filter(at => (bits >> at) & 1 == 1),
  )
  all = codes.map(own => template_of(own))
  for first in all {
    for second in all {
      matches = choices.filter(
        choice => plainly_said(first, slots, choice) == plainly_said(second, slots, choice)
      )
      found = matching(first, second, slots) else {
        expect matches.is_empty()
        continue
      }

      needed = found.filter(index => slots[index].otherwise is not none).sorted()
      expect matches.filter(choice => choice.all(index => needed.has(index))) == [needed]
    }
  }
}

test "the hash leaves out the markers, and nothing else" {
  slots = [marking(body)]
  plain = unmarked_hash([:word(body), :word([3])], slots, [big])
  expect unmarked_hash([:slot(0), :word([3]), :word(big)], slots, [big]) == plain
  expect unmarked_hash([:word([3]), :slot(0)], slots, [big]) != plain
}
