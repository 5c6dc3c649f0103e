// What --max-tokens does to count and spans.
import big { Nat }
import ./outcome { BadInput }
import ./report

// The claims' own word on the limit. It's kept apart from `exceeded_limit`, which it checks.
pub spec fn is_too_long(tokens: [Str], max_tokens: Nat?) -> Bool {
  max_tokens is some(limit) and tokens.size > limit.value()
}

// Whether a line has said that this sample was skipped, with the limit that the user gave.
pub spec fn printed_skip(line_number: Int, tokens: [Str], max_tokens: Nat?) -> Bool {
  any report.skipped(shown, limit) returned text {
    shown == tokens
      and max_tokens?.value() == Int(limit)
      and Console.print("line {line_number}: {text}") called
  }
}

// What has become of a run's samples so far.
pub data Skipper { skipped: Int = 0, has_kept_any: Bool = false }

// Returns whether the sample is over the limit, and if so, prints that in place of its report.
pub fn Skipper.skips(edit self, line_number: Int, tokens: [Str], max_tokens: Nat?) -> Bool {
  limit = exceeded_limit(tokens, max_tokens) else {
    @has_kept_any = true
    return false
  }

  @skipped += 1
  Console.print(report.on_line(line_number, report.skipped(tokens, limit)))
  true
}

// Skipping isn't a failure, but a run that checks nothing mustn't pass.
pub fn Skipper.refuse_if_all_skipped(self) {
  if not @has_kept_any {
    fail BadInput { message: "every sample was skipped, so nothing was checked" }
  }
}

// Returns the limit if the sample is over it.
fn exceeded_limit(tokens: [Str], max_tokens: Nat?) -> u64? {
  limit = try max_tokens?.to_u64()  // No sample can be over a limit that doesn't fit.
  if u64(tokens.size) > limit { limit } else { none }
}
