// Writes a shape on one line, for a person to read.

import ./pqtree { Shape }

pub fn outline_of<T: Owned + Shown>(shape: Shape<T>) -> Text {
  var out = ""
  add_outline(shape, edit out)
  out
}

fn add_outline<T: Owned + Shown>(shape: Shape<T>, edit out: Text) {
  match shape {
    :item(item) => add_name("{item}", edit out)
    :any_order(children) | :reversible(children) => {
      out.add(if shape is :any_order(_) { "(" } else { "[" })
      for at, child in children {
        if at > 0 { out.add(" ") }
        add_outline(child, edit out)
      }

      out.add(if shape is :any_order(_) { ")" } else { "]" })
    }
  }
}

// Quotes a name that could otherwise be missed, or taken for several items or for a group.
fn add_name(name: Str, edit out: Text) {
  if not name.is_empty() and name.chars.all(c => is_plain(c)) { return out.add(name) }

  out.push('"')
  for c in name.chars {
    if c.is_unsafe_to_print() {
      out.add("\\u\{{Int(c).hex(1)}}")
    } else {
      if c is '"' | '\\' { out.push('\\') }
      out.push_char(c)
    }
  }

  out.push('"')
}

fn is_plain(c: Char) -> Bool {
  not (c.is_space() or c.is_unsafe_to_print() or c is '(' | ')' | '[' | ']' | '"')
}
