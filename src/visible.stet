// Which characters can be seen. The others never change what a line or a name is taken for.

import unicode

pub spec fn seen_in(text: Str) -> [Char] {
  text.chars.filter(each => not each.is_space() and not unicode.is_default_ignorable(each))
}

pub fn is_visible(character: Char) -> Bool {
  not character.is_space() and not unicode.is_default_ignorable(character)
}
