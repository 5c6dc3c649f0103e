// The command line. The comments on these types, fields and cases are the text of --help.
import big { Nat }
import cli

// Counts a grammar's parses, locates ambiguity and generates test inputs.
pub data Options {
  start: Text?,  // the name to start from, in place of the grammar's first
  command: Command,
}

pub type Command =
  // count each line's parses, and locate any ambiguity
  | count(grammar: cli.File, samples: cli.FileOrDash?, Skipping)
  // count each name's trees over every span of each line
  | spans(grammar: cli.File, samples: cli.FileOrDash?, Skipping)
  // count the derivations of each length
  | lengths(grammar: cli.File, Lengths)
  // draw inputs of one length evenly, and check each for ambiguity
  | generate(grammar: cli.File, Generate)
  // try every nesting of rules, and group the ambiguities by cause
  | cover(grammar: cli.File, Cover)
  | rules(grammar: cli.File)  // list the grammar's rules, with the numbers that trees use

pub data Skipping {
  max_tokens: Nat?,  // skip each sample that has more than N tokens
}

pub data Lengths {
  up_to: Size,  // the longest length to count, in tokens
}

// A run of no inputs, or of no chains, would check nothing. The top is that of Size, since a depth
// is passed on as one. With `Size where it >= 1`, the help and the refusals would say "at least 0".
pub type Positive = Int where 1 <= it <= 1 << 56

pub data Generate {
  length: Size,          // how many tokens each input has
  count: Positive = 10,  // how many inputs to draw
  seed: u64?,            // repeat the draws of an earlier run
}

pub data Cover {
  depth: Positive = 3,  // how many rules the longest chains have
}

Generate is cli.Cli {
  length as "--length N", count as "-n --count N", seed as "--seed N"
}

Cover is cli.Cli { depth as "--depth N" }
Lengths is cli.Cli { up_to as "--up-to N" }
Skipping is cli.Cli { max_tokens as "--max-tokens N" }
pub Options is cli.Cli { start as "--start NAME", command as "COMMAND" }
