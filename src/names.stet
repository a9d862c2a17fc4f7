// The rules for a name in the job's file, which go by what shows of it on the page.
import unicode

// The report needs something to print, since it leaves a name out to mean "the same as above".
pub type Name = Text where it.chars.any(char => is_visible(char)), "can't be blank"

fn is_visible(char: Char) -> Bool {
  not char.is_space() and not unicode.is_default_ignorable(char)
}

pub fn visible_part(text: Str) -> Text {
  var visible = ""
  for char in text.chars {
    if is_visible(char) { visible.push_char(char) }
  }

  visible
}

// Describes the first two names that whoever reads the page couldn't tell apart, if there are any.
pub fn first_clash(names: [Name]) -> Text? {
  var seen = Map<Text, Text>()
  for name in names {
    visible = visible_part(name)
    if seen.get(visible) is some(earlier) {
      return "{spelled_out(earlier)} and {spelled_out(name)} are both {visible}, "
        + "once spaces and invisible characters are left out"
    }

    seen[visible] = name
  }

  none
}

// Quotes a name, with a code for each character that its author couldn't otherwise find.
fn spelled_out(name: Str) -> Text {
  var spelled = ""
  for char in name.chars {
    if is_visible(char) or char == ' ' {
      spelled.push_char(char)
    } else {
      spelled.add("<U+{Int(char).hex(4).upper_ascii()}>")
    }
  }

  "\"{spelled}\""
}
