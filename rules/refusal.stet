// Finds a directive with a gap that would pass an assembly, such as a blank cell in a sheet leaves.

import ./directive { Directive }
import ./escaping { one_line }

// Why a call was refused. Places count from 0, and are printed from 1.
pub data InvalidDirective {
  name: Text,
  // Where it is in the call's `directives`.
  position: Size,
  // Where its earliest empty option is, or none if it has no options and no unsafe parts.
  empty_option: Size?,
}

InvalidDirective is Shown {
  fn text(self) -> Text {
    reason = if @empty_option is some(option) {
      "option {option + 1} is empty"
    } else {
      "no options and no unsafe parts"
    }

    one_line("directive {@position + 1}, {@name}: {reason}")
  }
}

pub spec fn is_valid(directive: Directive) -> Bool {
  (directive.options.size > 0 or directive.unsafe.size > 0)
    and every option in directive.options { option.size > 0 }
}

// Says that this is the earliest directive that isn't valid, with its earliest empty option.
pub spec fn is_first_invalid(directives: [Directive], found: InvalidDirective) -> Bool {
  found.position < directives.size
    and found.name == directives[found.position].name
    and not is_valid(directives[found.position])
    and (every i in 0..found.position { is_valid(directives[i]) })
    and is_first_empty(directives[found.position].options, found.empty_option)
}

spec fn is_first_empty(options: [List<Text>], option: Size?) -> Bool {
  at = option else return options.size == 0
  at < options.size and options[at].size == 0 and every i in 0..at { options[i].size > 0 }
}

pub fn first_invalid(directives: [Directive]) -> InvalidDirective? {
  claim if result is some(found) {
    is_first_invalid(directives, found)
  } else {
    every directive in directives { is_valid(directive) }
  }

  for position, directive in directives {
    empty_option = directive.options.find_where(option => option.is_empty())
    asks_nothing = directive.options.is_empty() and directive.unsafe.is_empty()
    if empty_option is not none or asks_nothing {
      return InvalidDirective { name: directive.name, position, empty_option }
    }
  }

  none
}
