// What a user writes: statements, rules, and which rules beat which.

// Something that may hold, such as "flies", or its denial, "not flies".
pub data Statement { subject: Text, is_denied: Bool }
  where not subject.starts_with("not ")  // A denial that hid in here would clash with nothing.

// Each "not " at the front denies the rest. Nothing else about the spelling is changed.
pub fn Statement.new(text: Str) -> Statement {
  claim result.subject.bytes == without_nots(text.bytes)
  claim result.is_denied == has_odd_nots(text.bytes)

  var subject = text, is_denied = false
  while subject.strip_prefix("not ") is some(rest) {
    // The subject is the same at the end, and each "not " that is dropped flips the side.
    invariant without_nots(subject.bytes) == without_nots(text.bytes)
    invariant is_denied == (has_odd_nots(subject.bytes) != has_odd_nots(text.bytes))

    subject = rest
    is_denied = not is_denied
  }

  Statement { subject, is_denied }
}

spec fn without_nots(text: [u8]) -> [u8] {
  if "not ".bytes.is_prefix_of(text) { without_nots(text[4..]) } else { text }
}

spec fn has_odd_nots(text: [u8]) -> Bool {
  "not ".bytes.is_prefix_of(text) and not has_odd_nots(text[4..])
}

pub proof fn not_makes_the_opposite(text: Str, denial: Str) {
  require denial.bytes == "not ".bytes + text.bytes
  claim Statement(denial) == Statement(text).opposite()
}

pub fn Statement.opposite(self) -> Statement {
  claim result.subject == @subject and result.is_denied != @is_denied

  Statement { subject: @subject, is_denied: not @is_denied }
}

pub Statement is Shown {
  fn text(self) -> Text {
    // It reads back as itself, so no two statements look alike, and those that look opposite are.
    claim Statement(result) == self

    if @is_denied { "not {@subject}" } else { @subject }
  }
}

pub type Kind = strict | usual | objection

// An objection's `conclusion` is the side that it takes, which is the opposite of what it blocks.
pub data Rule { name: Text, kind: Kind, premises: List<Statement>, conclusion: Statement }

// If the premises are certain, so is the conclusion. If one of them is only presumed, this counts
// as a usual rule.
pub fn Rule.strict(name: Str, premises: [Str], conclusion: Str) -> Rule {
  claim result.is_written(name, premises) and result.kind == :strict
  claim result.conclusion == Statement(conclusion)

  Rule { name, kind: :strict, premises: statements(premises), conclusion: Statement(conclusion) }
}

// If the premises hold, the conclusion does too, unless something overrides or blocks it.
pub fn Rule.usual(name: Str, premises: [Str], conclusion: Str) -> Rule {
  claim result.is_written(name, premises) and result.kind == :usual
  claim result.conclusion == Statement(conclusion)

  Rule { name, kind: :usual, premises: statements(premises), conclusion: Statement(conclusion) }
}

// If the premises hold, `blocked` can't be presumed, unless a rule for it beats this objection.
pub fn Rule.objection(name: Str, premises: [Str], blocked: Str) -> Rule {
  claim result.is_written(name, premises) and result.kind == :objection
  claim result.conclusion.opposite() == Statement(blocked)

  conclusion = Statement(blocked).opposite()
  Rule { name, kind: :objection, premises: statements(premises), conclusion }
}

spec fn Rule.is_written(self, name: Str, premises: [Str]) -> Bool {
  @name == name and @premises == statements(premises)
}

pub fn statements(texts: [Str]) -> List<Statement> {
  claim result.size == texts.size and every at, text in texts { result[at] == Statement(text) }

  texts.map(text => Statement(text))
}

pub Rule is Shown {
  fn text(self) -> Text {
    premises = @premises.map(premise => "{premise}").join(" and ")
    condition = if @premises.is_empty() { "" } else { "if {premises}, " }
    effect = match @kind {
      :strict => "always {@conclusion}"
      :usual => "usually {@conclusion}"
      :objection => "doubt {@conclusion.opposite()}"
    }

    "{@name} ({condition}{effect})"
  }
}

// Says that one rule beats another when the two clash. Both are given by name.
pub data Priority { winner: Text, loser: Text }
