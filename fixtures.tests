pub const statements = """
  program   = statement*;
  statement = "let" NAME "=" sum ";"
            | "print" sum ";"
            | "do" statement* "end";
  sum       = term ("+" term)*;
  term      = NUMBER | NAME arguments? | "(" sum ")";
  arguments = "(" (sum ("," sum)*)? ")";

  %token NAME   = [a-z]+;
  %token NUMBER = [0-9]+;
  %skip = [ \\n]+ | "#" [^\\n]*;
  """
