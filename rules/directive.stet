// A whole directive, as the caller gives it, and the parts that its chains start from.

pub data Directive {
  name: Text,
  // It applies to an assembly that holds one of these parts, or a replacement for one. With no
  // parts here, it applies to every assembly.
  applies_to: List<Text> = [],
  // Just these exact numbers must come off. They meet none of this directive's requirements.
  unsafe: List<Text> = [],
  // Each is a list of required parts, and any one of them will do. None may be empty. There may be
  // no options only if there are unsafe parts.
  options: List<List<Text>> = [],
}

pub spec fn is_chain_start(directive: Directive, part: Str) -> Bool {
  directive.applies_to.has(part) or any option in directive.options { option.has(part) }
}

pub spec fn are_chain_starts(directives: [Directive], parts: [Text]) -> Bool {
  every part: Text {
    parts.has(part) == any directive in directives { is_chain_start(directive, part) }
  }
}

// The parts whose replacements have to be read. Being unsafe doesn't make a part one of them.
pub fn chain_starts(directives: [Directive]) -> List<Text> {
  claim are_chain_starts(directives, result)

  var parts = List<Text>()
  for directive in directives {
    parts.extend(directive.applies_to)
    for option in directive.options { parts.extend(option) }
  }

  parts
}
