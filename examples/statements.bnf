# A small language with one flaw: an "else" may belong to either of two "if"s.
program    -> statements
statements -> %empty | statements statement
statement  -> "id" "=" sum ";"
            | "{" statements "}"
            | "while" "(" sum ")" statement
            | "if" "(" sum ")" statement
            | "if" "(" sum ")" statement "else" statement
sum        -> product | sum "+" product
product    -> atom | product "*" atom
atom       -> "id" | "(" sum ")"
