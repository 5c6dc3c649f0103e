# JSON's tokens, with right-recursive lists.
value    -> "string" | "number" | "true" | "false" | "null" | object | array
object   -> "{" "}" | "{" members "}"
members  -> member | member "," members
member   -> "string" ":" value
array    -> "[" "]" | "[" elements "]"
elements -> value | value "," elements
