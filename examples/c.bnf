# C89, after the grammar in its standard. "typename" is a name that a typedef has declared. An
# "else" may belong to either of two "if"s.
unit            -> external | unit external
external        -> function | declaration
function        -> specifiers declarator declarations block | specifiers declarator block
                 | declarator declarations block | declarator block

declarations    -> declaration | declarations declaration
declaration     -> specifiers ";" | specifiers init_list ";"
specifiers      -> storage | storage specifiers | type | type specifiers
                 | qualifier | qualifier specifiers
init_list       -> init | init_list "," init
init            -> declarator | declarator "=" initializer
initializer     -> assignment | "{" initializers "}" | "{" initializers "," "}"
initializers    -> initializer | initializers "," initializer
type            -> "int" | "void" | "char" | "short" | "long" | "float" | "double" | "signed"
                 | "unsigned" | record | enumeration | "typename"
storage         -> "typedef" | "extern" | "static" | "auto" | "register"
qualifier       -> "const" | "volatile"
qualifiers      -> qualifier | qualifiers qualifier
record          -> record_kind "id" "{" members "}" | record_kind "{" members "}" | record_kind "id"
record_kind     -> "struct" | "union"
members         -> member | members member
member          -> type_words fields ";"
type_words      -> type type_words | type | qualifier type_words | qualifier
fields          -> field | fields "," field
field           -> declarator | ":" constant | declarator ":" constant
enumeration     -> "enum" "{" enumerators "}" | "enum" "id" "{" enumerators "}" | "enum" "id"
enumerators     -> enumerator | enumerators "," enumerator
enumerator      -> "id" | "id" "=" constant

declarator      -> pointer direct | direct
direct          -> "id" | "(" declarator ")" | direct "[" constant "]" | direct "[" "]"
                 | direct "(" signature ")" | direct "(" ids ")" | direct "(" ")"
pointer         -> "*" | "*" qualifiers | "*" pointer | "*" qualifiers pointer
signature       -> parameters | parameters "," "..."
parameters      -> parameter | parameters "," parameter
parameter       -> specifiers declarator | specifiers abstract | specifiers
ids             -> "id" | ids "," "id"
type_name       -> type_words | type_words abstract
abstract        -> pointer | direct_abstract | pointer direct_abstract
direct_abstract -> "(" abstract ")" | "[" "]" | "[" constant "]" | direct_abstract "[" "]"
                 | direct_abstract "[" constant "]" | "(" ")" | "(" signature ")"
                 | direct_abstract "(" ")" | direct_abstract "(" signature ")"

block           -> "{" "}" | "{" statements "}" | "{" declarations "}"
                 | "{" declarations statements "}"
statements      -> statement | statements statement
statement       -> labeled | block | simple | selection | iteration | jump
labeled         -> "id" ":" statement | "case" constant ":" statement | "default" ":" statement
simple          -> ";" | expression ";"
selection       -> "if" "(" expression ")" statement
                 | "if" "(" expression ")" statement "else" statement
                 | "switch" "(" expression ")" statement
iteration       -> "while" "(" expression ")" statement
                 | "do" statement "while" "(" expression ")" ";"
                 | "for" "(" simple simple ")" statement
                 | "for" "(" simple simple expression ")" statement
jump            -> "goto" "id" ";" | "continue" ";" | "break" ";" | "return" ";"
                 | "return" expression ";"

expression      -> assignment | expression "," assignment
assignment      -> conditional | unary assign assignment
assign          -> "=" | "*=" | "/=" | "%=" | "+=" | "-=" | "<<=" | ">>=" | "&=" | "^=" | "|="
constant        -> conditional
conditional     -> or | or "?" expression ":" conditional
or              -> and | or "||" and
and             -> bit_or | and "&&" bit_or
bit_or          -> bit_xor | bit_or "|" bit_xor
bit_xor         -> bit_and | bit_xor "^" bit_and
bit_and         -> equality | bit_and "&" equality
equality        -> relation | equality "==" relation | equality "!=" relation
relation        -> shift | relation "<" shift | relation ">" shift | relation "<=" shift
                 | relation ">=" shift
shift           -> sum | shift "<<" sum | shift ">>" sum
sum             -> product | sum "+" product | sum "-" product
product         -> cast | product "*" cast | product "/" cast | product "%" cast
cast            -> unary | "(" type_name ")" cast
unary           -> postfix | "++" unary | "--" unary | prefix cast | "sizeof" unary
                 | "sizeof" "(" type_name ")"
prefix          -> "&" | "*" | "+" | "-" | "~" | "!"
postfix         -> primary | postfix "[" expression "]" | postfix "(" ")"
                 | postfix "(" arguments ")" | postfix "." "id" | postfix "->" "id"
                 | postfix "++" | postfix "--"
arguments       -> assignment | arguments "," assignment
primary         -> "id" | "number" | "string" | "(" expression ")"
