// Ranking pipes by the area that each one drains.
import ./pipes { Graded }
import ./survey { Survey }

// The area is none if the pipe's upstream manhole is on a loop.
pub data Ranked { graded: Graded, area_m2: Int? }

// A pipe that has no area goes first, since it may be the one that drains the most.
fn Ranked.place(self) -> Int {
  if @area_m2 is some(area) { -area } else { Int.min_value() }
}

pub fn largest_first(rows: [Graded], recorded: Survey) -> List<Ranked>? {
  claim (result is not none)
    == (recorded.is_sound() and every row in rows { recorded.has_manhole(row.pipe.value.upstream) })
  claim if result is some(ranked) { is_ranking(ranked, rows, recorded) }

  // No repair is dropped, and none waits behind a pipe that's known to matter less. A loop hides
  // how much a pipe matters, so one that leaves a loop's manhole only waits behind others that do.
  claim if result is some(ranked) {
    ranked.size == rows.size and every below in 0..ranked.size {
      every above in 0..below {
        upper = ranked[above].graded.pipe.value.upstream
        lower = ranked[below].graded.pipe.value.upstream
        recorded.is_on_loop(upper)
          or (not recorded.is_on_loop(lower)
            and recorded.area_through(upper) >= recorded.area_through(lower))
      }
    }
  }

  totals = try recorded.totals()
  var ranked = List<Ranked>()
  for done, graded in rows {
    invariant every row in rows[..done] { recorded.has_manhole(row.pipe.value.upstream) }
    invariant identical(ranked.map(row => row.graded), rows[..done])
    invariant every row in ranked {
      recorded.is_total(row.graded.pipe.value.upstream, row.area_m2)
    }

    ranked.push(Ranked { graded, area_m2: try totals.get(graded.pipe.value.upstream) })
  }

  spec unsorted = ranked
  ranked.sort_by_int(row => row.place())
  proof permutation_map(ranked, unsorted, row => row.graded)
  prove every below in 0..ranked.size {
    every above in 0..below { may_be_above(ranked[above], ranked[below], rows) }
  } by {
    tied_items_kept_order(ranked, unsorted, above, below, (a, b) => a.place() < b.place())
  }

  ranked
}

pub spec fn is_ranking(ranked: [Ranked], rows: [Graded], recorded: Survey) -> Bool {
  is_permutation(ranked.map(row => row.graded), rows)
    and (every row in ranked {
      recorded.is_total(row.graded.pipe.value.upstream, row.area_m2)
    })
    and every below in 0..ranked.size {
      every above in 0..below { may_be_above(ranked[above], ranked[below], rows) }
    }
}

// Pipes with no area are on top, then the larger area is above, and ties keep the order of `rows`.
spec fn may_be_above(above: Ranked, below: Ranked, rows: [Graded]) -> Bool {
  if above.area_m2 == below.area_m2 { return appears_before(rows, above.graded, below.graded) }
  larger = above.area_m2 else return true
  smaller = below.area_m2 else return false
  larger > smaller
}
