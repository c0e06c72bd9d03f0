// Finds the headings that one term goes under in each index.

import ./blanks { is_blank, none_blank }
import ./names { Names, Variants, are_variants }
import ./script { Script, script_of }

pub fn has_blank(term: [Text]) -> Bool { term.is_empty() or term.any(is_blank) }

// A blank level is left out, so that the rest of its term still gets the page.
pub fn levels_of(term: [Text]) -> List<Text> { term.filter(level => not is_blank(level)) }

// Whether each heading of `path` is the same level of `levels`, or a declared variant of it.
pub spec fn spells(declared: [Variants], levels: [Text], path: [Text]) -> Bool {
  path.size <= levels.size and every at in 0..path.size {
    path[at] == levels[at] or are_variants(declared, levels[at], path[at])
  }
}

spec fn are_headings_of(names: Names, levels: [Text], path: [Text]) -> Bool {
  path.size <= levels.size
    and every at in 0..path.size { names.heading(levels[at], script_of(path[at])) == path[at] }
}

// Returns the headings that a term goes under in one index. In the index of its main heading, it
// keeps all its levels. In the other, it goes only as deep as it's spelled in that script, which
// may be no way at all.
pub fn path_of(term: [Text], script: Script, names: Names) -> List<Text> {
  // **Spellings are kept.**
  claim spells(names.declared, levels_of(term), result)
  claim are_headings_of(names, levels_of(term), result)

  // **No page is lost.**
  claim if levels_of(term).first() is some(main) and script_of(main) == script {
    result.size == levels_of(term).size
  }

  // **Each index keeps to its script.**
  claim if result.first() is some(main) { script_of(main) == script }

  // **No heading is blank.**
  claim none_blank(result)

  levels = levels_of(term)
  is_home = levels.first() is some(main) and script_of(main) == script
  var path = List<Text>()
  for at, level in levels {
    invariant path.size == at and spells(names.declared, levels, path)

    if names.heading(level, script) is some(heading) {
      path.push(heading)
    } else if is_home {
      path.push(names.own_heading(level))
    } else {
      break
    }
  }

  path
}

// Returns as much of `path` as a house with this limit prints.
pub fn cut_short(path: [Text], max_levels: u32?) -> [Text] {
  claim result.size <= path.size and result == path[..result.size]
  claim result.size == match max_levels {
    none => path.size
    some(0) => min(path.size, 1)
    some(limit) => min(path.size, limit)
  }

  if max_levels is some(limit) { path.first_items(max(limit, 1)) } else { path }
}

// **Only declared variants merge.** That holds at every level of two terms.
pub proof fn only_variants_share_an_entry(
  names: Names,
  a: [Text],
  b: [Text],
  script: Script,
  at: Size,
) {
  claim if path_of(a, script, names).get(at) is some(heading)
      and path_of(b, script, names).get(at) == heading {
    levels_of(a)[at] == levels_of(b)[at]
      or are_variants(names.declared, levels_of(a)[at], levels_of(b)[at])
  }
}
