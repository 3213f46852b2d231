// Finds a directive that any assembly would meet, as a blank cell in a planner's sheet can make.

import ./directive { Directive }

// Why a call was refused. Places count from 0, and are printed from 1.
pub data InvalidDirective {
  name: Text,
  // Where it is in the call's `directives`.
  position: Size,
  // Where its earliest empty option is.
  empty_option: Size,
}

InvalidDirective is Shown {
  fn text(self) -> Text {
    "directive {@position + 1}, {@name}: option {@empty_option + 1} is empty"
  }
}

pub spec fn is_valid(directive: Directive) -> Bool {
  every option in directive.options { option.size > 0 }
}

// Says that this is the earliest directive that isn't valid, with its earliest empty option.
pub spec fn is_first_invalid(directives: [Directive], found: InvalidDirective) -> Bool {
  found.position < directives.size
    and found.name == directives[found.position].name
    and not is_valid(directives[found.position])
    and (every i in 0..found.position { is_valid(directives[i]) })
    and is_first_empty(directives[found.position].options, found.empty_option)
}

spec fn is_first_empty(options: [List<Text>], at: Size) -> Bool {
  at < options.size and options[at].size == 0 and every i in 0..at { options[i].size > 0 }
}

pub fn first_invalid(directives: [Directive]) -> InvalidDirective? {
  claim if result is some(found) {
    is_first_invalid(directives, found)
  } else {
    every directive in directives { is_valid(directive) }
  }

  for position, directive in directives {
    if directive.options.find_where(option => option.is_empty()) is some(empty_option) {
      return InvalidDirective { name: directive.name, position, empty_option }
    }
  }

  none
}
