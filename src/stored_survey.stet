// Reading the whole network from the database, for its totals, its loops or a ranking.
import server/db { Tx }
import ./access
import ./survey { Edge, Node, Survey }

pub fn load(edit tx: Tx) -> Survey {
  Survey {
    manholes: tx.all<Node>("select code, area_m2 from {access.manholes()} order by code"),
    pipes: tx.all<Edge>("select code, upstream, downstream from {access.pipes()} order by code"),
  }
}

// For a loaded survey that has a repeated or a missing manhole, which the tables' keys rule out.
pub fn unsound() -> never {
  panic("each manhole that's named is in the same snapshot, once")
}
