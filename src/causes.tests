import ./facts { Facts }
import ./notation

// Returns each cause's rules, with its inputs.
fn grouped(rules: Str, inputs: [Str]) -> List<Text> {
  grammar = notation.read(rules)
  found = find(Plan(Facts(grammar)), inputs.map(input => input.words().list()))
  found.by_cause.map((cause, group) => "{cause}: {group.inputs}")
}

test "a cause is a set of rules, and causes are in the order of their first inputs" {
  rules = `e -> e "+" e | e "*" e | "n"`
  expect grouped(rules, ["n", "n * n + n", "n + n + n", "n + n * n", "n + n + n * n"])
    == ["[0, 1]: [1, 3]", "[0]: [2, 4]"]
}

test "a cause has every top rule, and not just those of the two trees that are shown" {
  expect grouped(`s -> "a" t  t -> t | "b" | u  u -> "b"`, ["a b"]) == ["[1, 2, 3]: [0]"]
}
