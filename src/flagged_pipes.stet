// Picking the pipes that need repair, and putting the worst first.
import ./pipes { Graded, Measured }

spec fn flagged_among(read_pipes: [Measured]) -> [Graded] {
  read_pipes.map(pipe => pipe.graded()).filter(pipe => pipe.flag != :ok)
}

// The flagged pipes among those that have been read. Only proofs keep the others.
pub type Flagged { rows: List<Graded> = [], seen: ProofOnly<List<Measured>> = proof_only([]) }
  claim @rows == flagged_among(@seen)

pub fn Flagged.new() -> Flagged { Flagged {} }

pub fn Flagged.add(edit self, batch: [Measured]) {
  claim @seen == old @seen + batch

  @rows.append(batch.map(pipe => pipe.graded()).filter(pipe => pipe.flag != :ok))
  @seen = proof_only(@seen + batch)
}

pub fn Flagged.worst_first(take self) -> List<Graded> {
  spec seen = old @seen
  claim is_permutation(result, flagged_among(seen))
  claim every pipe in seen {
    if pipe.graded().flag != :ok { result.has(pipe.graded()) }
  }

  claim every row in result {
    row.flag != :ok and any pipe in seen { row == pipe.graded() }
  }

  // No pipe is sent for repair twice.
  claim if seen.all_distinct(pipe => pipe.pipe.code) {
    result.all_distinct(row => row.pipe.value.code)
  }

  // The lowest slope comes first, and pipes that tie stay in the order that they were read.
  claim result.sorted((a, b) => a.slope_permille < b.slope_permille)
  claim keeps_ties(
    result,
    flagged_among(seen),
    (a, b) => a.slope_permille.units < b.slope_permille.units,
  )

  var rows = take @rows
  rows.sort_by_int(pipe => pipe.slope_permille.units)
  rows
}
