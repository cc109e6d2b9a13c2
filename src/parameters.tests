import server/scenarios { Reply, anonymous }
import ./main { with_server }
import ./people { joined }

with scenarios

fn expect_named(refusal: Reply, name: Str) {
  expect refusal.status() == 400
  expect refusal.text_at("field") == name and refusal.text_at("error").starts_with(name)
}

test "a mistyped parameter is refused by name, once the caller is known to be allowed" {
  with_server(() => {
    ed = joined("ed", :engineer)
    for (target, name) in [
      ("/flagged.csv?filtre=", "filtre"),
      ("/flagged.csv?Rank=area", "Rank"),
      ("/flagged.csv?rank=area&sort=street", "sort"),
      ("/pipes?material=clay", "material"),
      ("/manholes?filter=x", "filter"),
    ] {
      expect_named(ed.get(target), name)
    }

    for target in ["/flagged.csv?filter=&rank=", "/pipes?filter=&sort=street&limit=2"] {
      expect ed.get(target).status() == 200
    }

    expect joined("ann", :surveyor).get("/flagged.csv?filtre=").status() == 403
    expect anonymous().get("/flagged.csv?filtre=").status() == 401
  })
}
