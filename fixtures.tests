pub const statements = """
  program   = statement*;
  statement = "let" NAME "=" sum ";"
            | "print" sum ";"
            | "do" statement* "end";
  sum       = term ("+" term)*;
  term      = NUMBER | NAME arguments? | "(" sum ")";
  arguments = "(" (sum ("," sum)*)? ")";

  %token NAME   = [a-z]+;
  %token NUMBER = [0-9]+;
  %skip = [ \\n]+ | "#" [^\\n]*;
  """

pub const blocks = """
  prog  = stmt*;
  stmt  = "let" NAME "=" value ";" | "if" value block;
  block = "\{" stmt* "}";
  value = NAME | NUMBER | STRING | "(" value ")";
  %token NAME   = [a-z]+;
  %token NUMBER = [0-9]+;
  %token STRING = '"' [^"\\n]* '"';
  """

// Rules to add to a grammar. Their first is e0, which matches nothing, by way of 4,096 uses of e12.
pub const empty_rules =
  List.filled_by(12, level => "e{level} = e{level + 1} e{level + 1};").join("\n") + "\ne12 = ;"

pub const sums = """
  prog  = stmt*;
  stmt  = "let" NAME "=" expr ";" | "if" expr block;
  block = "\{" stmt* "}";
  expr  = value (("+" | "-" | "*") value)*;
  value = NAME | NUMBER | "(" expr ")";
  %token NAME   = [a-z]+;
  %token NUMBER = [0-9]+;
  """

pub const sum_labels = """
  %label "an operator" = "*" "+" "-";
  %label "a statement" = "let" "if";
  %label "a value"     = NAME NUMBER "(";
  """

pub const labeled_sums = "{sums}\n{sum_labels}"
