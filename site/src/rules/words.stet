// Tidying and comparing what people type, and putting lists into words.
import text_search

// People type the same name in different ways, so case, accents and extra spaces don't count.
pub fn name_key(name: Str) -> Text { text_search.fold(tidy(name)) }

// Leaves one plain space between words. Pasted text often has no-break spaces, and ones with no
// width.
pub fn tidy(text: Str) -> Text { Text.from_chars(tidied(text.char_list())) }

fn tidied(chars: [Char]) -> List<Char> {
  claim is_spaced_plainly(result) and result.last() != ' '
  claim if is_spaced_plainly(chars) and chars.last() != ' ' { result == chars }

  var kept = List<Char>()
  for char in chars {
    if has_no_width(char) { continue }
    if not char.is_space() {
      kept.push(char)
    } else if not kept.is_empty() and kept.last() != ' ' {
      kept.push(' ')
    }
  }

  if kept.last() == ' ' { _ = kept.pop() }
  kept
}

pub fn has_no_width(char: Char) -> Bool { Int(char) is 0x200b..=0x200d | 0x2060 | 0xfeff }

spec fn is_spaced_plainly(chars: [Char]) -> Bool {
  every at, char in chars {
    not has_no_width(char)
      and if char.is_space() { char == ' ' and at > 0 and chars[at - 1] != ' ' }
  }
}

// A name is saved tidied, and is still found as it was typed.
pub proof fn tidying_keeps_the_key(name: Str) { claim name_key(tidy(name)) == name_key(name) }

// "a", "a and b", "a, b and c".
pub fn in_words(items: [Text], last_word: Str = "and", separator: Str = ", ") -> Text {
  claim every item in items { result.contains(item) }

  if items.size < 2 { return items.join("") }
  "{items[..items.size - 1].join(separator)} {last_word} {items[items.size - 1]}"
}

pub fn quoted(names: [Text]) -> List<Text> { names.map(name => "“{name}”") }

expect in_words(["a"]) == "a" and in_words(["a", "b", "c"], last_word: "or") == "a, b or c"

test "no kind of space tells two names apart" {
  for code in 0..0x10000 {
    unseen = Char.of(code) else continue
    if not "{unseen}".is_blank() { continue }
    expect tidy("{unseen}Ion {unseen} pump{unseen}") == "Ion pump" and tidy("{unseen}") == ""
    expect tidy("Ion{unseen}pump") == if unseen.is_space() { "Ion pump" } else { "Ionpump" }
  }
}
