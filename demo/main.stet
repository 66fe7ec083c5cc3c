// A program that uses the package, for a little language of shopping lists. It reads each argument
// as a list. Without arguments, it shows some mistakes, and the audit of what's still unexplained.
import syntax_errors { Parser, Sample }

const grammar = """
  list   = entry*;
  entry  = "buy" items ";"
         | "at" WORD "\{" entry* "}";
  items  = item ("," item)*;
  item   = NUMBER? WORD;

  %token WORD   = [a-z]+;
  %token NUMBER = [0-9]+;
  """

const samples: List<Sample> = [
  Sample { input: "buy milk", message: "end the entry with a semicolon" },
  Sample { input: "buy milk eggs;", message: "put a comma between items" },
  Sample { input: "buy milk 6;", message: "an amount goes before its item, as in 6 eggs" },
  Sample { input: "buy milk, ;", message: "there's no item after the last comma" },
  Sample { input: "at market \{ buy milk;", message: "close the shop's list with }" },
  Sample { input: "milk;", message: "an entry begins with buy or at" },
]

const attempts: List<Text> = [
  "buy tea; at market \{ buy 6 eggs, 2 leeks; }",
  "at bakery \{ buy 2 rolls, bread }",
  "at market \{ buy 3 pears plums; }",
  "buy tea, lemons 4;",
  "at mall \{ at kiosk \{ buy gum; }",
  "buy 12;",
]

fn show(parser: Parser, text: Str) {
  Console.print("> {text}")
  tree = parser.parse(text) catch error {
    Console.print("  {error}")
    return
  }

  for entry in tree.root().children() { Console.print("  entry: {entry.source()}") }
}

fn main() {
  parser = Parser(grammar, samples)
  arguments = Env.args()
  for argument in arguments { show(parser, argument.text()) }
  if not arguments.is_empty() { return }

  for text in attempts { show(parser, text) }
  Console.print("\nStill without a message:")
  for gap in parser.audit() { Console.print("  {gap}") }
}
