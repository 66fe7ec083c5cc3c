// A program that uses the package, for a little language of shopping lists. It reads each argument
// as a list. Without arguments, it shows some mistakes, and the audit of what's still unexplained.
import syntax_errors { Parser, Sample }

const grammar = """
  list   = entry*;
  entry  = "buy" items ";"
         | "at" WORD "\{" entry* "}";
  items  = item ("," item)*;
  item   = NUMBER? WORD;

  %token WORD   = [a-z]+;
  %token NUMBER = [0-9]+;

  %label "an entry" = "buy" "at";
  """

const samples: List<Sample> = [
  // A general sample speaks for every mistake at its point.
  Sample { input: "buy milk", message: "end the entry with a semicolon" },
  Sample { input: "buy milk, ;", message: "there's no item after the last comma" },
  Sample { input: "milk;", message: "an entry begins with buy or at, not <found>" },

  // A narrow one speaks for the kind of token that it found, and for those that it lists.
  Sample { input: "buy milk eggs;", message: "put a comma before <found>", scope: :narrow([]) },
  Sample {
    input: "buy milk 6;",
    message: "an amount goes before its item, as in 6 eggs",
    scope: :narrow([]),
  },
  Sample {
    input: "at market \{ buy milk;",
    message: "close the list at <opened> with }",
    scope: :narrow([]),
  },
  Sample {
    input: "at buy",
    message: "<found> is a keyword, so it can't be a shop's <expected>",
    scope: :narrow(["at"]),
  },
]

const attempts: List<Text> = [
  "buy tea; at market \{ buy 6 eggs, 2 leeks; }",
  "at bakery \{ buy 2 rolls, bread }",
  "at market \{ buy 3 pears plums; }",
  "buy tea, lemons 4;",
  "at mall \{ at kiosk \{ buy gum; }",
  "buy 12;",
  "at mall \{ gum; }",
  "at at \{ buy gum; }",
  "sell tea;",
]

fn show(parser: Parser, text: Str) {
  Console.print("> {text}")
  tree = parser.parse(text) catch error {
    Console.print("  {error}")
    return
  }

  for entry in tree.root().children() { Console.print("  entry: {entry.source()}") }
}

fn main() {
  parser = Parser(grammar, samples)
  arguments = Env.args()
  for argument in arguments { show(parser, argument.text()) }
  if not arguments.is_empty() { return }

  for text in attempts { show(parser, text) }
  Console.print("\nStill without a message:")
  for gap in parser.audit() { Console.print("  {gap}") }
}
