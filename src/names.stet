// Finds the heading that a spelling is indexed under.

import ./blanks { is_blank, none_blank }
import ./script { Script, script_of }

// The spellings of one name. The first in Arabic is its heading in the Arabic index, and the first
// of the others is its heading in the English one. A marked term has to match one exactly. A
// blank one is left out.
pub data Variants { spellings: List<Text> }

// Whether one declaration lists both spellings.
pub spec fn are_variants(declared: [Variants], a: Text, b: Text) -> Bool {
  any name in declared { name.spellings.has(a) and name.spellings.has(b) }
}

// Whether any declaration lists `spelling`, and it isn't blank.
pub spec fn is_declared(declared: [Variants], spelling: Text) -> Bool {
  not is_blank(spelling) and any name in declared { name.spellings.has(spelling) }
}

// Whether two different declarations list `spelling`.
pub spec fn is_shared(declared: [Variants], spelling: Text) -> Bool {
  any a in declared {
    any b in declared {
      a != b and a.spellings.has(spelling) and b.spellings.has(spelling)
    }
  }
}

// The declared variants, arranged for looking a spelling up.
pub type Names {
  // Without their blank spellings.
  pub readonly declared: List<Variants>,
  // For each spelling, the position of the first declaration that lists it.
  owners: Map<Text, Size>,
  // The spellings that two different declarations list. These merge with nothing.
  pub readonly ambiguous: Set<Text>,
}
  claim every name in @declared { none_blank(name.spellings) }
  claim every spelling, owner in @owners {
    owner < @declared.size and @declared[owner].spellings.has(spelling)
  }
  claim every spelling in @ambiguous { is_shared(@declared, spelling) }
  claim every at in 0..@declared.size {
    every spelling in @declared[at].spellings {
      is_filed(@declared, @owners, @ambiguous, at, spelling)
    }
  }

// Whether a spelling of declaration `at` is ambiguous, or else belongs to it or to an earlier copy.
spec fn is_filed(
  declared: [Variants],
  owners: Map<Text, Size>,
  ambiguous: Set<Text>,
  at: Int,
  spelling: Text,
) -> Bool {
  owners.get(spelling) is some(owner)
    and owner <= at < declared.size
    and (ambiguous.has(spelling) or declared[owner] == declared[at])
}

pub fn Names.new(variants: [Variants]) -> Names {
  claim result.declared.size == variants.size
  claim every at in 0..variants.size {
    result.declared[at].spellings
      == variants[at].spellings.filter(spelling => not is_blank(spelling))
  }

  declared = variants.map(name => Variants {
    spellings: name.spellings.filter(spelling => not is_blank(spelling)),
  })

  var owners = Map<Text, Size>(), ambiguous = Set<Text>()
  for at, name in declared {
    invariant every _, owner in owners { owner < at }
    invariant every spelling in ambiguous { is_shared(declared, spelling) }
    invariant every done in 0..at {
      every spelling in declared[done].spellings {
        is_filed(declared, owners, ambiguous, done, spelling)
      }
    }

    for spelling in name.spellings {
      owner = owners.get_or_insert(spelling, at)
      if declared[owner] != name { ambiguous.add(spelling) }
    }
  }

  Names { declared, owners, ambiguous }
}

pub fn Names.declares(self, spelling: Text) -> Bool {
  claim result == is_declared(@declared, spelling)

  @owners.has(spelling)
}

fn Names.owner(self, spelling: Text) -> Size? {
  if @ambiguous.has(spelling) { none } else { @owners.get(spelling) }
}

// Returns none if the name has no spelling in that script.
pub fn Names.heading(self, spelling: Text, script: Script) -> Text? {
  // **Spellings are kept.**
  claim if result is some(heading) {
    heading == spelling or are_variants(@declared, spelling, heading)
  }

  claim if result is some(heading) { script_of(heading) == script }
  claim if script_of(spelling) == script { result is not none }
  claim if result is some(heading) and not is_blank(spelling) { not is_blank(heading) }

  owner = @owner(spelling) else return if script_of(spelling) == script { spelling } else { none }
  @declared[owner].spellings.first_where(
    variant => @owner(variant) == owner and script_of(variant) == script
  )
}

// Returns the name's heading in the script that `spelling` is in.
pub fn Names.own_heading(self, spelling: Text) -> Text {
  @heading(spelling, script_of(spelling)) else panic("a spelling has no heading in its own script")
}

// Returns the name's heading in `script` if it has one, and otherwise its own.
pub fn Names.nearest_heading(self, spelling: Text, script: Script) -> Text {
  @heading(spelling, script) else @own_heading(spelling)
}

// **Only declared variants merge.**
pub proof fn only_variants_share_a_heading(names: Names, a: Text, b: Text, script: Script) {
  claim if names.heading(a, script) is some(heading) and names.heading(b, script) == heading {
    a == b or are_variants(names.declared, a, b)
  }
}

// **Declared variants do merge,** unless another name shares one of them.
pub proof fn variants_share_a_heading(names: Names, a: Text, b: Text, script: Script) {
  claim if are_variants(names.declared, a, b)
      and not is_shared(names.declared, a)
      and not is_shared(names.declared, b) {
    names.heading(a, script) == names.heading(b, script)
  }
}
