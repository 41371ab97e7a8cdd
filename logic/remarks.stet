// What an explanation says became of a rule, with variables or without. Each remark has its words
// here, and so has what a reader would have to take on trust to accept it.

import ./rules { Rule, Statement }
import ./status { Status }

pub type Remark { rule: read Rule, opening: Str, cited: Cited, closing: Str = "" }

// Copies of a rule share its name, so a winner's `words` tell it from the others.
type Cited =
  | nothing
  | own_premises
  | statement(Statement)
  | winner(rule: read Rule, words: List<Text>)

pub fn stands(rule: Rule) -> Remark {
  Remark { rule, opening: "which stands", cited: :own_premises }
}

pub fn lacks(rule: Rule, premise: Statement) -> Remark {
  Remark { rule, opening: "which doesn't apply without", cited: :statement(premise) }
}

pub fn overridden(rule: Rule) -> Remark {
  cited = Cited.statement(rule.conclusion.opposite())
  Remark { rule, opening: "which is overridden, since", cited, closing: " is certain" }
}

pub fn beaten_by(rule: Rule, winner: Rule, take words: List<Text> = []) -> Remark {
  Remark { rule, opening: "which is beaten by", cited: :winner(winner, words) }
}

pub fn blocked_by(rule: Rule, winner: Rule, take words: List<Text> = []) -> Remark {
  Remark { rule, opening: "which is beaten only by the objection", cited: :winner(winner, words) }
}

pub fn hangs_on(rule: Rule, premise: Statement) -> Remark {
  Remark { rule, opening: "which hangs on the dispute over", cited: :statement(premise) }
}

pub fn no_copy_applies(rule: Rule) -> Remark {
  Remark { rule, opening: "of which no copy applies", cited: :nothing }
}

// Prints an argument by its remark. A fact has none.
pub fn describe(remark: Remark?) -> Text {
  Remark { rule, opening, cited, closing } = remark else return "a given fact"
  match cited {
    :nothing | :own_premises => "{rule}, {opening}{closing}"
    :statement(statement) => "{rule}, {opening} \"{statement}\"{closing}"
    :winner(winner, _) => "{rule}, {opening} {winner}{closing}"
  }
}

pub fn lay_out<A: Shown>(statement: Statement, status: Status, own: [A], against: [A]) -> Text {
  var text = "\"{statement}\" is {status.name}"
  if own.is_empty() { text.add("\n  for: nothing") }
  for argument in own { text.add("\n  for: {argument}") }
  for argument in against { text.add("\n  against: {argument}") }
  text
}

// The statements that the remarks on these arguments rest on. A winner's premises are listed once,
// however many rules it beats.
pub fn relied_on<A>(own: [A], against: [A], remark_on: fn(A) -> Remark?) -> List<Statement> {
  var needed = List<Statement>(), winners = Set<(Text, List<Text>)>()
  for side in [own, against] {
    for argument in side {
      remark = remark_on(argument) else continue
      match take remark.cited {
        :nothing => {}
        :own_premises => needed.extend(remark.rule.premises)
        :statement(statement) => needed.push(statement)
        :winner(winner, words) => {
          if winners.put((winner.name, words)) { needed.extend(winner.premises) }
        }
      }
    }
  }

  needed
}
