// Each command's tests are beside it in commands/. These are of the examples in README.md.
import server/scenarios { run_command, write_file }
import ./harness { no_proof, statements_example, with_grammar }

const json_example: [u8] = embed "../examples/json.bnf"

test "the example grammars do what README.md says" with scenarios {
  with_grammar(json_example.utf8_lossy(), () => {
    expect run_command("generate g --length 9 -n 3 --seed 1").stdout == """
      [ [ null ] , string , true ]
      [ true , false , true , string ]
      [ null , [ null ] , false ]

      """

    write_file("statements", statements_example)
    expect run_command("generate statements --length 20 -n 1000 --seed 1").stderr
      .ends_with(no_proof)
    expect run_command("generate statements --length 21 -n 1000 --seed 1").stderr
      .contains(", 100 ambiguous,")

    dangling =
      run_command("count statements", input: "if ( id ) if ( id ) \{ } else \{ } id = id ;")
    expect dangling.stdout.starts_with(
      "line 1: 2 parses\n  shortest ambiguous span: statement over tokens 1-13:"
    )
  })
}
