// Statements with variables in them, such as "?patient takes ?drug".

import ./rules { Statement }

// A variable is known by its position among those of its rule, or of its search.
pub type Part = text(Text) | variable(Size)

// The word that each variable stands for, where that's known.
pub type Binding = List<Text?>

// The parts are what lies between the spaces of a statement's subject. `variables` has those of
// them that are variables.
pub data Pattern { parts: List<Part>, variables: List<Size>, is_denied: Bool }

// Adds the statement's variables to `variables`, if they aren't there yet.
pub fn Pattern.new(statement: Statement, edit variables: Set<Text>) -> Pattern {
  var parts = List<Part>()
  for word in statement.subject.split(' ') {
    if is_variable(word) { variables.add(word) }
    parts.push(if variables.position(word) is some(at) { :variable(at) } else { :text(word) })
  }

  own: List<Size> = parts.filter_map(part => if part is :variable(at) { at } else { none })
  Pattern { parts, variables: own, is_denied: statement.is_denied }
}

fn is_variable(word: Str) -> Bool {
  word.strip_prefix("?") is some(name)
    and not name.is_empty()
    and name.bytes.all(byte => byte.is_letter() or byte.is_digit())
}

// The first word that starts as a variable does, and isn't one. A "?" by itself is just text.
pub fn mistyped_word(statement: Statement) -> Str? {
  claim (result is none) == is_well_spelled(statement)

  for word in statement.subject.split(' ') {
    if word.size > 1 and word.starts_with("?") and not is_variable(word) { return word }
  }

  none
}

// Any word that starts with "?" has only ASCII letters and digits after that, if anything.
pub spec fn is_well_spelled(statement: Statement) -> Bool {
  every word in statement.subject.bytes.parts(' ') {
    every at in 1..word.size {
      if word[0] == '?' { word[at] is 'a'..='z' | 'A'..='Z' | '0'..='9' }
    }
  }
}

// Whether a variable can stand for this. What lies between two spaces in a row isn't a word.
fn can_fill(word: Str) -> Bool { not word.is_empty() and word != "not" }

// Whether filling in the variables can give this statement, keeping the words that are known. If so
// the binding gains the others. If not, it may have gained some of them.
pub fn Pattern.bind(self, statement: Statement, edit binding: Binding) -> Bool {
  claim keeps_words(old binding, binding)
  claim if result { @gives(statement, binding) }
  claim every other: Binding {
    if keeps_words(old binding, other) and @gives(statement, other) { result }
  }

  if statement.is_denied != @is_denied { return false }
  words = statement.subject.split(' ').list()
  if words.size != @parts.size { return false }

  for at, part in @parts {
    word = words[at]
    match part {
      :text(text) => if text != word { return false }
      :variable(variable) => match binding[variable] {
        some(known) => if known != word { return false }
        none => if can_fill(word) { binding[variable] = word } else { return false }
      }
    }
  }

  true
}

// With these words for its variables, the pattern is this statement.
pub spec fn Pattern.gives(self, statement: Statement, binding: Binding) -> Bool {
  words = statement.subject.bytes.parts(' ')
  statement.is_denied == @is_denied
    and words.size == @parts.size
    and every at, part in @parts { part.gives(words[at], binding) }
}

spec fn Part.gives(self, word: [u8], binding: Binding) -> Bool {
  match self {
    :text(text) => text.bytes == word
    :variable(variable) => binding.get(variable) is some(some(known)) and known.bytes == word
  }
}

// No word that was known has changed, and each new one is a word other than "not".
pub spec fn keeps_words(before: Binding, after: Binding) -> Bool {
  after.size == before.size and every at, known in before {
    after[at] == known
      or (known is none and after[at] is some(word) and word != "" and word != "not")
  }
}

// The words that make this pattern the statement, if it fits.
pub fn Pattern.fit(self, statement: Statement, variables: Set<Text>) -> Binding? {
  claim (result is not none) == @fits(statement, variables)
  claim if result is some(words) { @gives(statement, words) }

  var binding = Binding.filled(variables.size, none)
  if @bind(statement, edit binding) { binding } else { none }
}

pub spec fn Pattern.fits(self, statement: Statement, variables: Set<Text>) -> Bool {
  any binding: Binding {
    binding.size == variables.size
      and (every known in binding { known != "" and known != "not" })
      and @gives(statement, binding)
  }
}

// A variable whose word isn't known stays as it was written.
pub fn Pattern.fill(self, variables: Set<Text>, binding: Binding) -> Statement {
  var subject = ""
  for at, part in @parts {
    if at > 0 { subject.push(' ') }
    match part {
      :text(text) => subject.add(text)
      :variable(variable) => subject.add(binding[variable] else variables.key_at(variable))
    }
  }

  Statement { subject, is_denied: @is_denied }
}

// Each known word, under its variable's name.
pub fn words_by_name(variables: Set<Text>, binding: Binding) -> Map<Text, Text> {
  var words = Map<Text, Text>()
  for variable, known in binding {
    if known is some(word) { words[variables.key_at(variable)] = word }
  }

  words
}
