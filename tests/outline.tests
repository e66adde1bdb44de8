// Reads outlines back, to show that each says just what the tree is, whatever the items are called.

import pqtree { PqTree, Shape }
import scan { Scanner }

fn read_shape(edit input: Scanner) -> Shape<Text> {
  if input.eat("(") { return :any_order(read_children(edit input, ")")) }
  if input.eat("[") { return :reversible(read_children(edit input, "]")) }
  if input.eat(`"`) { return :item(read_quoted(edit input)) }

  word = input.eat_chars_while(c => not c.is_space() and c is not '(' | ')' | '[' | ']' | '"')
  expect not word.is_empty()
  :item(word)
}

fn read_children(edit input: Scanner, closer: Str) -> List<Shape<Text>> {
  var children: List<Shape<Text>> = [read_shape(edit input)]
  while input.eat(" ") { children.push(read_shape(edit input)) }
  expect input.eat(closer)
  children
}

// Reads what follows an opening quote.
fn read_quoted(edit input: Scanner) -> Text {
  var name = ""
  while not input.eat(`"`) {
    if input.eat(`\u{`) {
      code = input.eat_until('}').parse_digits(16) else panic("an escape has a number")
      name.push_char(Char.of(u32(code)) else panic("an escape names a character"))
      expect input.eat("}")
    } else {
      _ = input.eat(`\`)
      name.push_char(input.next() else panic("a quote is closed"))
    }
  }

  name
}

fn expect_faithful_outline(names: [Text], groups: [List<u8>]) {
  items = Set.of(names).keys()
  if items.is_empty() { return }
  var tree = PqTree<Text>.new(items)
  for group in groups {
    tree.add_group(group.map(pick => items[Int(pick) % items.size])) catch :conflict {}
  }

  outline = tree.outline()
  expect outline.char_list().all(c => not c.is_unsafe_to_print())
  var input = scan.new(outline)
  expect tree.shape() == some(read_shape(edit input))
  expect input.is_at_end()
}

test "an outline is one line, and reads back as the shape" (
  names: List<Text>,
  groups: List<List<u8>>,
) {
  expect_faithful_outline(names, groups)
}

test "an outline reads back when a name is made of its own punctuation" {
  pieces = ["", "a", "é", " ", "(", ")", "[", "]", `"`, `\`, "\n", "\u{a0}", "\u{2028}", "\u{202e}"]
  name = "{each(pieces)}{each(pieces)}"
  expect_faithful_outline([name], [])
  expect_faithful_outline(["x", name, "y", "z"], [[0, 1], [1, 2]])
}
