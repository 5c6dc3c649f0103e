// The spans command, which counts each name's trees over every span of each sample.
import big { Nat }
import cli
import ../chart { Plan }
import ../facts { Facts }
import ../outcome { Outcome }
import ../report
import ../samples { each_sample }
import ../skipping { Skipper, is_too_long, printed_skip }
import ../spans

pub fn run(facts: Facts, file: cli.FileOrDash?, max_tokens: Nat?) -> Outcome {
  plan = Plan(facts)
  var outcome = Outcome.passed, skipper = Skipper {}
  each_sample(file, (line_number, tokens) => {
    // A sample is skipped exactly when it's too long. No other's report depends on the limit.
    claim Console.print.calls.size == 1
    claim if is_too_long(tokens, max_tokens) {
      spans.count_all never called and printed_skip(line_number, tokens, max_tokens)
    } else {
      Console.print(
        "line {line_number}: {report.span_table(facts.grammar, tokens, spans.count_all(plan, tokens))}"
      ) called
    }

    if skipper.skips(line_number, tokens, max_tokens) { return }
    found = spans.count_all(plan, tokens)
    if found.shortest is not none { outcome = :ambiguous }
    Console.print(report.on_line(line_number, report.span_table(facts.grammar, tokens, found)))
  })

  skipper.refuse_if_all_skipped()
  outcome
}
