// The rules for the names of nets, pads and layers: none has a hidden character, and each is
// spelled in just one way.
import unicode
import ./lines { Problem }

// A name can be printed as it is, and copied from the report into the log.
pub type Name = Text where hidden_char(it) is none

pub fn read_name(word: Str) -> Name {
  claim if succeeds { result == word }

  if hidden_char(word) is some(hidden) {
    code = Int(hidden).hex(4).upper_ascii()
    fail Problem { message: "a name can't have the hidden character U+{code}" }
  }

  word
}

fn hidden_char(word: Str) -> Char? { word.chars.first_where(is_hidden) }

// A person couldn't see it, or a terminal would act on it.
fn is_hidden(c: Char) -> Bool {
  c.is_unsafe_to_print()
    or c.is_space()
    or unicode.is_default_ignorable(c)
    or unicode.category(c) is :format
    or is_noncharacter(c)
    or is_blank_sign(c)
}

fn is_noncharacter(c: Char) -> Bool { c is '\u{fdd0}'..='\u{fdef}' or Int(c) % 0x10000 >= 0xfffe }

// The blank Braille cell, the stand-in for a pasted object, a Khitan filler and a musical note with
// no head. Unicode counts them as symbols or marks, but they show nothing.
fn is_blank_sign(c: Char) -> Bool { c is '\u{2800}' | '\u{fffc}' | '\u{16fe4}' | '\u{1d159}' }

pub spec fn are_different_texts(names: [Name]) -> Bool {
  every j in 0..names.size {
    every i in 0..j { unicode.nfc_spec(names[i]) != unicode.nfc_spec(names[j]) }
  }
}

// How each name of one kind is spelled. Nets, pads and layers each have their own. A name is found
// by Unicode's normal form C, in which all of its spellings are the same.
pub type Spellings { by_normal_form: Map<Text, Text> = Map() }

// The name is here, in just this spelling.
pub spec fn Spellings.has(self, name: Str) -> Bool {
  any normal: Text {
    normal == unicode.nfc_spec(name) and @by_normal_form.get(normal) == name
  }
}

// The name isn't here in any other spelling.
pub spec fn Spellings.admits(self, name: Str) -> Bool {
  every normal: Text {
    if normal == unicode.nfc_spec(name) and @by_normal_form.get(normal) is some(first) {
      first == name
    }
  }
}

pub fn Spellings.new() -> Spellings { Spellings {} }

// Refuses a second spelling of a name. `kind` is what the message calls it, such as "net".
pub fn Spellings.check(self, kind: Str, name: Str) {
  claim succeeds == @admits(name)

  if @by_normal_form.get(unicode.nfc(name)) is some(first) and first != name {
    fail Problem { message: "the {kind} {name} was spelled another way before" }
  }
}

pub fn Spellings.add(edit self, name: Str) {
  proved require @admits(name)

  claim @has(name)
  claim every other: Text {
    if (old self).has(other) { @has(other) }
  }

  @by_normal_form.put(unicode.nfc(name), name)
}
