import server/scenarios { Reply, anonymous }
import ./helpers { joined, post_search, record_town, signed_in }
import ./main { with_server }

with scenarios

fn expect_named(refusal: Reply, name: Str) {
  expect refusal.status() == 400
  expect refusal.text_at("field") == name and refusal.text_at("error").starts_with(name)
}

test "a mistyped parameter is refused by name, once the caller is known to be allowed" {
  with_server(() => {
    ed = joined("ed", :engineer)
    for (target, name) in [
      ("/flagged.csv?filtre=", "filtre"),
      ("/flagged.csv?Rank=area", "Rank"),
      ("/flagged.csv?rank=area&sort=street", "sort"),
      ("/pipes?material=clay", "material"),
      ("/manholes?filter=x", "filter"),
    ] {
      expect_named(ed.get(target), name)
    }

    for target in ["/flagged.csv?filter=&rank=", "/pipes?filter=&sort=street&limit=2"] {
      expect ed.get(target).status() == 200
    }

    expect joined("ann", :surveyor).get("/flagged.csv?filtre=").status() == 403
    expect anonymous().get("/flagged.csv?filtre=").status() == 401
  })
}

test "a refusal names the first unknown parameter or a repeated one, and comes before a 404" {
  with_server(() => {
    sue = signed_in("sue")
    expect_named(sue.get("/pipes?zz=1&aa=2"), "zz")
    expect_named(sue.get("/pipes?filter=true&filter=true"), "filter")
    expect sue.get("/searches/1/pipes").status() == 404
    expect_named(sue.get("/searches/1/pipes?sort=code"), "sort")
  })
}

test "each list takes just its own parameters, however the others are spelled or sent" {
  set_time_limit(2m)
  (route, taken) = each(
    ("/pipes", "filter sort limit after"),
    ("/flagged.csv", "filter rank"),
    ("/manholes", "limit after"),
    ("/catchments", "limit after"),
    ("/searches", "limit after"),
    ("/searches/:id/pipes", "limit after"),
  )
  with_server(() => {
    sue = signed_in("sue")
    path = route.replace(":id", "{post_search(sue, "All", "").int_at("id")}")
    (names, usual) = (taken.words().list(), sue.get(path).body)
    all_taken = names.map(name => "{name}=").join("&").replace("limit=", "limit=500")
    all_bad = names.map(name => "{name}=0").join("&")
    expect sue.get("{path}?&{all_taken}&").body == usual

    var tried: List<Text> = ["id", "straße", "two words", "a&b"]
    for name in ["filter", "sort", "rank", "limit", "after"] {
      tried.extend([Text(name), name.upper_ascii(), "{name}s", name[1..], "{name} ", "{name}[]"])
    }

    for name in tried.filter(name => not names.has(name)) {
      sent = name.percent_encode()
      for query in [sent, "{sent}=", "{sent}=1&{all_taken}", "{all_bad}&{sent}=area"] {
        expect_named(sue.get("{path}?{query}"), name)
      }

      expect anonymous().get("{path}?{sent}=").status() == 401
    }
  })
}

test "a parameter whose name is escaped isn't let in and then ignored" {
  with_server(() => {
    sue = signed_in("sue")
    record_town(sue)
    expect sue.get("/pipes?%6Cimit=1").int_at("items.size") == 1
    expect sue.get("/flagged.csv?%72ank=area").body == sue.get("/flagged.csv?rank=area").body
  })
}

test "a route that takes no parameters ignores them" {
  with_server(() => {
    sue = signed_in("sue")
    record_town(sue)
    for path in [
      "/pipes/P1", "/manholes/A", "/catchments/A", "/loops", "/minimum-grade", "/people",
      "/healthz",
    ] {
      expect sue.get("{path}?filtre=x").body == sue.get(path).body
    }
  })
}
