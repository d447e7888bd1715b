// Why splitting a run misses no way to overlap its steps. Nothing here is compiled.

import ../dependencies { Dependencies, Link, has_link }
import ../free_cuts { is_entry, is_exit, is_free }
import ../groups { is_connected }
import ../routes { leads_on, leads_to }
import ../runs { are_pieces_of, joined, start_of_piece }
import ../step { Subset }

// Whether a run has each step by which one of its steps leads to another.
pub spec fn has_no_gaps(dependencies: Dependencies, run: [Int]) -> Bool {
  every a in run {
    every b in run {
      every last in a..b {
        if leads_to(dependencies.needs, a, last) and dependencies.is_needed(last, b) {
          run.has(last)
        }
      }
    }
  }
}

// Whether all the steps before a cut lead to all those after it.
pub spec fn costs_nothing(dependencies: Dependencies, run: [Int], cut: Int) -> Bool {
  every i in 0..run.size {
    every j in 0..run.size {
      if i < cut <= j { leads_to(dependencies.needs, run[i], run[j]) }
    }
  }
}

// This is `is_tangle`, in terms of the steps' needs.
pub spec fn is_knot(dependencies: Dependencies, group: [Int]) -> Bool {
  every side: Subset {
    if side.divides(group) {
      not all_lead_across(dependencies, group, side)
        and not none_lead_across(dependencies, group, side)
    }
  }
}

pub spec fn all_lead_across(dependencies: Dependencies, group: [Int], side: Subset) -> Bool {
  every a in group {
    every b in group {
      if side.has(a) and not side.has(b) { leads_to(dependencies.needs, a, b) }
    }
  }
}

pub spec fn none_lead_across(dependencies: Dependencies, group: [Int], side: Subset) -> Bool {
  every a in group {
    every b in group {
      if side.has(a) != side.has(b) { not leads_to(dependencies.needs, a, b) }
    }
  }
}

proof fn free_cut_costs_nothing(dependencies: Dependencies, run: [Int], links: [Link], cut: Int) {
  require dependencies.is_run(run) and dependencies.are_links_of(links, run)
  require is_free(links, run.size, cut)
  claim costs_nothing(dependencies, run, cut)

  prove every i in 0..run.size {
    every j in 0..run.size {
      if i < cut <= j { leads_to(dependencies.needs, run[i], run[j]) }
    }
  } by {
    leads_across(dependencies, run, links, cut, i, j)
  }
}

// Follows links forward to an exit, and back to an entry.
proof fn leads_across(
  dependencies: Dependencies,
  run: [Int],
  links: [Link],
  cut: Int,
  i: Int,
  j: Int,
) {
  require dependencies.is_run(run) and dependencies.are_links_of(links, run)
  require is_free(links, run.size, cut) and 0 <= i < cut <= j < run.size
  claim leads_to(dependencies.needs, run[i], run[j])
  decreases j - i

  if links.first_where(link => link.from == i and link.to < cut) is some(onward) {
    leads_across(dependencies, run, links, cut, onward.to, j)
    leads_on(dependencies.needs, run[i], run[onward.to], run[j])
  } else if links.first_where(link => link.to == j and link.from >= cut) is some(back) {
    leads_across(dependencies, run, links, cut, i, back.from)
  } else {
    // These are an exit and an entry.
    prove has_link(links, i, j)
  }
}

// In a run with no gaps, one step only leads to another by way of links.
pub proof fn leads_by_links(dependencies: Dependencies, run: [Int], i: Int, j: Int) {
  require dependencies.is_run(run) and has_no_gaps(dependencies, run)
  require 0 <= i < run.size and 0 <= j < run.size
  claim if i != j and leads_to(dependencies.needs, run[i], run[j]) {
    any next in i + 1..j + 1 { dependencies.is_needed(run[i], run[next]) }
  }

  decreases run[j]

  prove every last in run[i] + 1..run[j] {
    if leads_to(dependencies.needs, run[i], last) and dependencies.is_needed(last, run[j]) {
      any next in i + 1..j + 1 { dependencies.is_needed(run[i], run[next]) }
    }
  } by {
    if run.find(last) is some(k) { leads_by_links(dependencies, run, i, k) }
  }
}

// A run that's in one group and has no free cut can't be divided in any other way either.
pub proof fn unsplit_run_is_knot(dependencies: Dependencies, run: [Int], links: [Link]) {
  require dependencies.is_run(run) and dependencies.are_links_of(links, run)
  require is_connected(run, links)
    and every cut in 1..run.size { not is_free(links, run.size, cut) }
  claim if has_no_gaps(dependencies, run) { is_knot(dependencies, run) }

  if has_no_gaps(dependencies, run) {
    prove every side: Subset {
      if side.divides(run) { not all_lead_across(dependencies, run, side) }
    } by {
      division_is_free_cut(dependencies, run, links, side)
    }

    prove every link in links { leads_to(dependencies.needs, run[link.from], run[link.to]) }
  }
}

proof fn division_is_free_cut(dependencies: Dependencies, run: [Int], links: [Link], side: Subset) {
  require dependencies.is_run(run) and dependencies.are_links_of(links, run)
  require has_no_gaps(dependencies, run) and side.divides(run)
  claim if all_lead_across(dependencies, run, side) {
    any cut in 1..run.size { is_free(links, run.size, cut) }
  }

  if all_lead_across(dependencies, run, side)
      and run.find_where(step => not side.has(step)) is some(cut) {
    prove every i in 0..run.size {
      if side.has(run[i]) { i < cut }
    } by {
      leads_by_links(dependencies, run, i, cut)
    }

    // So the side is just the steps before that cut.
    prove costs_nothing(dependencies, run, cut)
    prove every from in 0..cut {
      every to in cut..run.size {
        if is_exit(links, cut, from) and is_entry(links, cut, to) { has_link(links, from, to) }
      }
    } by {
      exit_is_needed(dependencies, run, links, cut, from, to)
    }

    prove 0 < cut and is_free(links, run.size, cut)
  }
}

// There's no step by way of which an exit could lead to an entry.
proof fn exit_is_needed(
  dependencies: Dependencies,
  run: [Int],
  links: [Link],
  cut: Int,
  from: Int,
  to: Int,
) {
  require dependencies.is_run(run) and dependencies.are_links_of(links, run)
  require has_no_gaps(dependencies, run) and 0 <= from < cut <= to < run.size
  require is_exit(links, cut, from) and is_entry(links, cut, to)
  require leads_to(dependencies.needs, run[from], run[to])
  claim dependencies.is_needed(run[from], run[to])

  prove every last in run[from] + 1..run[to] {
    if dependencies.is_needed(last, run[to]) { not leads_to(dependencies.needs, run[from], last) }
  } by {
    if run.find(last) is some(k) { leads_by_links(dependencies, run, from, k) }
  }
}

// Whether each group is a run, and each dependency within the whole run is within one group.
pub spec fn are_apart(dependencies: Dependencies, groups: [List<Int>], run: [Int]) -> Bool {
  (every group in groups { dependencies.is_run(group) }) and every a in run {
    every b in run {
      if a != b and dependencies.is_needed(a, b) {
        any group in groups { group.has(a) and group.has(b) }
      }
    }
  }
}

pub proof fn groups_have_no_gaps(dependencies: Dependencies, run: [Int], groups: [List<Int>]) {
  require dependencies.is_run(run) and is_permutation(joined(groups), run)
  require are_apart(dependencies, groups, run)
  claim if has_no_gaps(dependencies, run) {
    every group in groups { has_no_gaps(dependencies, group) }
  }

  prove every group in groups {
    every step in group { joined(groups).has(step) and run.has(step) }
  }

  prove every group in groups {
    every b in group {
      every last in run {
        if dependencies.is_needed(last, b) { group.has(last) }
      }
    }
  } by {
    in_one_group(groups, b)
  }
}

proof fn in_one_group(groups: [List<Int>], step: Int) {
  require joined(groups).count_of(step) <= 1
  claim every j in 0..groups.size {
    every i in 0..j { not (groups[i].has(step) and groups[j].has(step)) }
  }

  if groups.size > 0 { in_one_group(groups[..groups.size - 1], step) }
}

pub proof fn pieces_have_no_gaps(
  dependencies: Dependencies,
  run: [Int],
  cuts: [Int],
  pieces: [List<Int>],
) {
  require dependencies.is_run(run) and are_pieces_of(pieces, run, cuts)
  claim if has_no_gaps(dependencies, run) {
    every piece in pieces { has_no_gaps(dependencies, piece) }
  }

  if has_no_gaps(dependencies, run) {
    prove every at in 0..pieces.size { has_no_gaps(dependencies, pieces[at]) } by {
      slice_has_no_gaps(
        dependencies,
        run,
        start_of_piece(run, cuts, at),
        start_of_piece(run, cuts, at + 1),
      )
    }
  }
}

proof fn slice_has_no_gaps(dependencies: Dependencies, run: [Int], start: Int, end: Int) {
  require dependencies.is_run(run)
    and has_no_gaps(dependencies, run)
    and 0 <= start <= end <= run.size
  claim has_no_gaps(dependencies, run[start..end])

  prove every i in start..end {
    every j in start..end {
      every last in run[i]..run[j] {
        if leads_to(dependencies.needs, run[i], last) and dependencies.is_needed(last, run[j]) {
          run[start..end].has(last)
        }
      }
    }
  } by {
    if run.find(last) is some(k) { leads_by_links(dependencies, run, i, k) }
  }
}

// Whether all of each piece's steps lead to all of each later piece's.
pub spec fn follow_each_other(dependencies: Dependencies, pieces: [List<Int>]) -> Bool {
  every j in 0..pieces.size {
    every i in 0..j {
      every a in pieces[i] {
        every b in pieces[j] { a != b and leads_to(dependencies.needs, a, b) }
      }
    }
  }
}

pub proof fn free_pieces_follow(
  dependencies: Dependencies,
  run: [Int],
  links: [Link],
  cuts: [Int],
  pieces: [List<Int>],
) {
  require dependencies.is_run(run) and dependencies.are_links_of(links, run)
  require are_pieces_of(pieces, run, cuts) and cuts.is_sorted()
  require every cut in cuts { is_free(links, run.size, cut) }
  claim follow_each_other(dependencies, pieces)

  prove every j in 0..pieces.size {
    every i in 0..j {
      every a in pieces[i] {
        every b in pieces[j] { a != b and leads_to(dependencies.needs, a, b) }
      }
    }
  } by {
    free_cut_costs_nothing(dependencies, run, links, cuts[i])
  }
}
