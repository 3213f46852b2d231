// The input that's drawn for the tests against the model, and how it's handed to the package.

import interchange { Approval, Assembly, Directive }
import ./world { Part, World, names }

// Most catalogs that are drawn freely have a cycle, so here each replacement goes up the alphabet.
pub fn without_cycles(world: World) -> World {
  replacements = world.replacements.filter(((older, newer)) => Int(older) < Int(newer))
  World { ..world, replacements }
}

pub type Parts = List<Part> where it.size <= 5
pub type Fleet = List<List<Part>> where it.size <= 3

// There are few names too, so that directives and approvals often share one.
pub type Name = ad_1 | ad_2 | ad_3

pub type FewParts = List<Part> where it.size <= 3
pub type Options = List<FewParts> where it.size <= 3
pub data DrawnDirective { name: Name, applies_to: FewParts, unsafe: FewParts, options: Options }
pub type Directives = List<DrawnDirective> where it.size <= 3

// What a planner's sheet may have for a reference. A real one is numbered by its position.
pub type Cell = real | padded | empty | spaces
pub data DrawnApproval { directive: Name, cell: Cell }

pub fn DrawnApproval.reference(self, position: Int) -> Text {
  match @cell {
    :real => "AMOC-{position}"
    :padded => " \u{200B}AMOC-{position}\u{A0}"
    :empty => ""
    :spaces => " \t\n\u{A0}\u{200B}\u{FEFF}"
  }
}

pub fn DrawnApproval.counts_for(self, name: Name) -> Bool {
  @directive == name and @cell is :real | :padded
}

pub data DrawnAssembly { installed: List<Part>, approvals: List<DrawnApproval> }
pub type DrawnFleet = List<DrawnAssembly> where it.size <= 3

pub fn DrawnAssembly.built(self) -> Assembly {
  approvals = List.filled_by(@approvals.size, i => Approval {
    directive: @approvals[i].directive.name,
    reference: @approvals[i].reference(i),
  })

  Assembly { name: "any", installed: names(@installed), approvals }
}

pub fn DrawnDirective.followed(self) -> List<Part> {
  @applies_to + @options.flat_map(option => option)
}

pub fn named(drawn: [DrawnDirective]) -> List<Directive> {
  drawn.map(each => Directive {
    name: each.name.name,
    applies_to: names(each.applies_to),
    unsafe: names(each.unsafe),
    options: each.options.map(option => names(option)),
  })
}

pub fn DrawnDirective.is_refused(self) -> Bool {
  @options.has([]) or (@options.is_empty() and @unsafe.is_empty())
}

// Many drawn directives would be refused, so this mends them for the tests of what's accepted.
pub fn accepted(drawn: [DrawnDirective]) -> List<DrawnDirective> {
  drawn.map(each => {
    mended = DrawnDirective {
      ..each,
      options: each.options.filter(option => not option.is_empty()),
    }

    if mended.is_refused() { DrawnDirective { ..mended, unsafe: [:e] } } else { mended }
  })
}
