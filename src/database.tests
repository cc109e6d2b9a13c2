// The proofs of totals and loops are for a sound survey, and the tables' keys are what keep it so.
// These statements go round the routes, which would have refused them first.
import fake_net
import sql
import server/test_db
import ./access { head_rank }

with fake_net.Network = test_db.network(),
  Net = fake_net.FakeNet {},
  test_db.TestDb = test_db.new(Migrations.steps)

fn is_accepted(statement: sql.Statement) -> Bool {
  test_db.connect(connection => with db.Pool = db.new_pool(), db.Db = connection {
    _ = db.execute(statement) catch _ { return false }
    true
  })
}

fn add_manhole(code: Str, invert: Int) -> Bool {
  is_accepted("insert into manhole values ({code}, 100, {invert}, 0)")
}

fn add_pipe(code: Str, upstream: Str, downstream: Str) -> Bool {
  is_accepted("insert into pipe values ({code}, {upstream}, {downstream}, 1000)")
}

test "the database refuses a repeated code, a missing manhole and an invert above its rim" {
  expect add_manhole("A", 100) and add_manhole("B", 0) and add_pipe("AB", "A", "B")
  expect not add_manhole("A", 0) and not add_pipe("AB", "B", "A")
  expect not add_pipe("XB", "X", "B")
    and not add_pipe("AX", "A", "X")
    and not add_pipe("AA", "A", "A")
  for code in ["A", "B"] {
    expect not is_accepted("delete from manhole where code = {code}")
  }

  expect not add_manhole("C", 101)
  expect add_manhole("C", 0) and is_accepted("delete from manhole where code = 'C'")
}

fn add_member(id: Str, rank: Int) -> Bool {
  is_accepted(
    "insert into st_member (id, name, login_name, stamp, role) values ({id}, {id}, {id}, '', {rank})"
  )
}

test "the database refuses a second head, and a head who's disabled" {
  expect add_member("sue", head_rank) and not add_member("tom", head_rank) and add_member("tom", 2)
  expect not is_accepted("update st_member set role = {head_rank} where id = 'tom'")
  expect not is_accepted("update st_member set disabled = true where id = 'sue'")
  expect is_accepted("update st_member set disabled = true where id = 'tom'")
}
