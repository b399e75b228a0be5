// The rules for the names of nets, pads and layers: none has a hidden character, and each is
// spelled in just one way.
import unicode
import ./lines { Problem }

// A name can be printed as it is, and copied from the report into the log.
pub type Name = Text where hidden_char(it) is none

pub fn read_name(word: Str) -> Name {
  claim if succeeds { result == word }

  if hidden_char(word) is some(hidden) {
    code = Int(hidden).hex(4).upper_ascii()
    fail Problem { message: "a name can't have the hidden character U+{code}" }
  }

  word
}

fn hidden_char(word: Str) -> Char? { word.chars.first_where(is_hidden) }

// A person couldn't see it, or a terminal would act on it.
fn is_hidden(c: Char) -> Bool {
  c.is_unsafe_to_print()
    or c.is_space()
    or unicode.is_default_ignorable(c)
    or unicode.category(c) is :format
    or is_noncharacter(c)
    or is_blank_sign(c)
}

fn is_noncharacter(c: Char) -> Bool { c is '\u{fdd0}'..='\u{fdef}' or Int(c) % 0x10000 >= 0xfffe }

// The blank Braille cell, the stand-in for a pasted object, a Khitan filler and a musical note with
// no head. Unicode counts them as symbols or marks, but they show nothing.
fn is_blank_sign(c: Char) -> Bool { c is '\u{2800}' | '\u{fffc}' | '\u{16fe4}' | '\u{1d159}' }

pub spec fn are_different_texts(names: [Name]) -> Bool {
  every j in 0..names.size {
    every i in 0..j { unicode.nfc_spec(names[i]) != unicode.nfc_spec(names[j]) }
  }
}

// The names of one kind that have been used so far. Nets, pads and layers each have their own.
pub type Spellings {
  pub readonly written: Set<Text> = Set(),
  // The same names in Unicode's normal form C, in which all of a name's spellings are the same.
  normal_forms: Set<Text> = Set(),
}
  // No name is here in two spellings.
  claim every a: Text {
    every b: Text {
      if @written.has(a) and @written.has(b) and a != b {
        unicode.nfc_spec(a) != unicode.nfc_spec(b)
      }
    }
  }

  // Each name's normal form is kept.
  claim every name: Text {
    if @written.has(name) { has_normal_form(@normal_forms, name) }
  }

spec fn has_normal_form(normal_forms: Set<Text>, name: Str) -> Bool {
  any normal: Text {
    normal_forms.has(normal) and normal == unicode.nfc_spec(name)
  }
}

pub fn Spellings.new() -> Spellings {
  claim result.written.size == 0

  Spellings {}
}

// The name has been written just this way before, or not in any spelling.
pub spec fn Spellings.admits(self, name: Str) -> Bool {
  @written.has(name) or not has_normal_form(@normal_forms, name)
}

// Refuses a second spelling of a name. `kind` is what the message calls it, such as "net".
pub fn Spellings.check(self, kind: Str, name: Str) {
  claim if succeeds { @admits(name) }

  if not @written.has(name) and @normal_forms.has(unicode.nfc(name)) {
    fail Problem { message: "the {kind} {name} was spelled another way before" }
  }
}

pub fn Spellings.add(edit self, name: Str) {
  proved require @admits(name)

  claim every other: Text {
    @written.has(other) == ((old @written).has(other) or other == name)
  }

  if @written.add(name) { @normal_forms.add(unicode.nfc(name)) }
}
