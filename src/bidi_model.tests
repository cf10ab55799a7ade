// Lays out a line as a viewer would, by Unicode's bidirectional rules (UAX 9), whose numbers are in
// the comments. It only knows the characters that the tests use, so it has no brackets or accents.
import unicode

type Class = left | right | arabic | digit | arabic_digit | sign | neutral

fn class_of(char: Char) -> Class {
  match char {
    '\u{5d0}'..='\u{5ea}' | '\u{7ca}' | '\u{fb20}' | '\u{10900}' | '\u{1e900}' | '\u{200f}' =>
      :right
    '\u{621}'..='\u{64a}' | '\u{710}' | '\u{780}' | '\u{fefb}' => :arabic
    '0'..='9' | '\u{6f0}'..='\u{6f9}' => :digit
    '\u{660}'..='\u{669}' => :arabic_digit
    '-' => :sign
    '\u{200e}' => :left
    else => if unicode.is_letter(char) { :left } else { :neutral }
  }
}

fn is_strong(class: Class) -> Bool { class is :left | :right | :arabic }

pub fn has_right_to_left(text: Str) -> Bool {
  text.chars.any(char => class_of(char) is :right | :arabic | :arabic_digit)
}

// Returns what's seen from left to right. A viewer that guesses takes the line's direction from its
// first letter.
pub fn laid_out(line: Str, guesses: Bool = false) -> Text {
  var chars = line.char_list(), classes = chars.map(class_of)
  is_backward = guesses and classes.first_where(is_strong) is some(:right | :arabic)  // P2, P3
  base: Class = if is_backward { :right } else { :left }

  var letter = base
  for at in 0..classes.size {
    if is_strong(classes[at]) { letter = classes[at] }
    if classes[at] is :digit and letter is :arabic { classes[at] = :arabic_digit }  // W2
    if classes[at] is :arabic { classes[at] = :right }                              // W3
  }

  for at in 0..classes.size {
    if classes[at] is not :sign { continue }
    is_in_number = classes.get(at - 1) == :digit and classes.get(at + 1) == :digit
    classes[at] = if is_in_number { :digit } else { :neutral }  // W4, W6
  }

  letter = base
  for edit class in classes {
    if is_strong(class) { letter = class }
    if class is :digit and letter is :left { class = :left }  // W7
  }

  var levels = List<Int>()
  for at, class in classes {
    before = classes[..at + 1].last_where(each => each is not :neutral) else base
    after = classes[at..].first_where(each => each is not :neutral) else base

    // N1, N2
    is_right = if (before is :left) == (after is :left) { before is not :left } else { is_backward }
    is_number = class is :digit | :arabic_digit

    // I1, I2
    levels.push(if is_number { 2 } else if is_right { 1 } else if is_backward { 2 } else { 0 })
  }

  for level in [2, 1] {  // L2
    var start = 0
    for end in 0..=chars.size {
      if end < chars.size and levels[end] >= level { continue }
      chars[start..end].reverse()
      start = end + 1
    }
  }

  without_marks(chars.map(char => "{char}").join(""))
}

pub fn without_marks(text: Str) -> Text { text.replace("\u{200e}", "") }

// These are what FriBidi gives.
expect laid_out("A-1  \u{5d0}\u{5d1}  48  0  1-2") == "A-1  1-2  0  48  \u{5d1}\u{5d0}"
expect laid_out("A-1  \u{633}  48  1-2") == "A-1  2-1  48  \u{633}"
expect laid_out("\u{5d0}-1  Ann  48", guesses: true) == "Ann  48  1-\u{5d0}"
expect laid_out("\u{661}  \u{662}  48") == "\u{662}  \u{661}  48"
