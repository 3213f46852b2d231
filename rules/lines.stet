// The wording of the lines that a `Report` and a `Status` both print. Each of those indents them,
// and escapes them as it adds them.

import ./mixing { ForbiddenPair }
import ./report { Chain, Finding }

pub fn verdict_line(assembly: Str, is_compliant: Bool) -> Text {
  "{assembly}: {if is_compliant { "compliant" } else { "NOT COMPLIANT" }}"
}

// Only a directive can call a number unsafe, so in a `Report` no part needs a replacement.
pub fn finding_line(finding: Finding, needs_replacement: Set<Text> = Set()) -> Text {
  match finding {
    :met(chain) => "met: {chain_text(chain)}"
    :missing(part) if needs_replacement.has(part) => "missing: a replacement for {part}"
    :missing(part) => "missing: {part}"
  }
}

pub fn pair_line(pair: ForbiddenPair) -> Text { "forbidden pair: {pair.first} with {pair.second}" }

pub fn chain_text(chain: Chain) -> Text { chain.parts.join(" -> ") }
