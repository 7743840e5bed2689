import ./layup { Fabric }

// Each letter stands for a kind of ply.
fn kinds(letters: Str) -> List<Kind> {
  letters.char_list().map(letter => {
    fabric = Fabric { name: "{letter}", thickness: 1, grams_per_square_metre: 1 }
    Kind { fabric, direction: 0 }
  })
}

// Inserts `count` plies of the allowed kinds, one at a time.
fn grown(pattern: Str, letters: Str, count: Int, allowed: Str = "abc") -> Text {
  var stack = kinds(letters)
  for _ in 0..count {
    insertion = next_insertion(kinds(pattern), stack, kind => allowed.contains(kind.fabric.name))
      else return "none"
    stack.insert(if insertion.above is some(i) { i + 1 } else { stack.size }, insertion.kind)
  }

  stack.map(kind => kind.fabric.name).join("")
}

test "a stack that follows the pattern carries it on" {
  expect grown("aabc", "", 6) == "aabcaa"
  expect grown("aabc", "aabca", 3) == "aabcaabc"
  expect grown("aabc", "bca", 2) == "bcaab"
  expect grown("a", "a", 2) == "aaa"
}

test "gaps are filled first, from the mold upward" {
  expect grown("abc", "acac", 1) == "abcac"
  expect grown("abc", "acac", 3) == "abcabca"
}

test "a cover that the pattern doesn't name stays on top" {
  expect grown("ab", "xaby", 3) == "xababay"
}

test "only an allowed kind is inserted" {
  expect grown("abc", "aa", 2, allowed: "c") == "acac"
  expect grown("ab", "ab", 1, allowed: "c") == "none"
}

type Letter = a | b | c

// Tries every starting slot, and steps through the pattern one slot at a time.
fn plain_gaps(pattern: [Letter], stack: [Letter]) -> Int {
  var fewest = Int.max_value()
  for first in 0..pattern.size {
    var step = first, gaps = 0
    for letter in stack.filter(letter => pattern.has(letter)) {
      while pattern[step % pattern.size] != letter {
        step += 1
        gaps += 1
      }

      step += 1
    }

    fewest = min(fewest, gaps)
  }

  fewest
}

fn kinds_of(letters: [Letter]) -> List<Kind> { kinds(letters.map(letter => letter.name).join("")) }

test "the gaps without each ply match a plain count" (
  first: Letter,
  rest: List<Letter>,
  stack: List<Letter>,
) {
  pattern = [first] + rest.first_items(5)
  expect gaps_without_each(kinds_of(pattern), kinds_of(stack))
    == List.filled_by(stack.size, i => plain_gaps(pattern, stack[..i] + stack[i + 1..]))
}
