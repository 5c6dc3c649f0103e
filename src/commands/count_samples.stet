// The count command, which gives a verdict on each sample.
import big { Nat }
import cli
import ../chart { Plan }
import ../facts { Facts }
import ../outcome { Outcome }
import ../report
import ../samples { each_sample }
import ../skipping { Skipper, is_too_long, printed_skip }
import ../verdict { Tally }

pub fn run(facts: Facts, file: cli.FileOrDash?, max_tokens: Nat?) -> Outcome {
  claim if succeeds and result != :ambiguous {
    any Console.print(text) returned _ { text.ends_with(report.no_proof) }
  }

  plan = Plan(facts)
  var tally = Tally {}, skipper = Skipper {}
  each_sample(file, (line_number, tokens) => {
    // A sample is skipped exactly when it's too long. No other's report depends on the limit.
    claim Console.print.calls.size == 1
    claim if is_too_long(tokens, max_tokens) {
      verdict.of never called and printed_skip(line_number, tokens, max_tokens)
    } else {
      Console.print(
        "line {line_number}: {report.verdict(facts.grammar, tokens, verdict.of(plan, tokens))}"
      ) called
    }

    if skipper.skips(line_number, tokens, max_tokens) { return }
    found = verdict.of(plan, tokens)
    tally.add(found)
    Console.print(report.on_line(line_number, report.verdict(facts.grammar, tokens, found)))
  })

  if skipper.skipped > 0 { Console.print(report.skipped_total(skipper.skipped)) }
  Console.print(report.summary(tally))
  skipper.refuse_if_all_skipped()
  Outcome.from_tally(tally)
}
