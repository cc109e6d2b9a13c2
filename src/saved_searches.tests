import server/scenarios
import server/two_worlds
import ./helpers {
  between, codes_in, expect_flags_named, joined, pages_of, post_search, record_manhole, record_oaks,
  record_pipe, record_town, signed_in,
}
import ./main { change_rows, with_server }

with scenarios

test "a saved search is run on the survey as it is now" {
  with_server(() => {
    (sue, ed) = (signed_in("sue"), joined("ed", :engineer))
    id = post_search(ed, "Flat clay", `slope_permille < 3 and material = "clay"`, "-code")
      .int_at("id")
    expect codes_in(ed.get("/searches/{id}/pipes")) == ""
    record_town(sue)
    expect codes_in(ed.get("/searches/{id}/pipes")) == "P3 P2"
    expect ed.get("/searches").text_at("items.0.name") == "Flat clay"
    expect ed.delete("/searches/{id}").status() == 204
    expect ed.get("/searches/{id}/pipes").status() == 404
  })
}

test "saved searches and their pipes come a page at a time" {
  with_server(() => {
    sue = signed_in("sue")
    record_oaks(sue)
    ids = ["Oak", "Elm"].map(
      name => post_search(sue, name, `street = "oak street"`, "-code").int_at("id")
    )
    expect pages_of(sue, "/searches?limit=1").map(page => page.text_at("items.0.name"))
      == ["Elm", "Oak"]
    expect pages_of(sue, "/searches/{ids[0]}/pipes?limit=1").map(page => codes_in(page))
      == ["P3", "P1"]
  })
}

test "a saved search is its engineer's own" {
  with_server(() => {
    (sue, ed) = (signed_in("sue"), joined("ed", :engineer))
    id = post_search(ed, "All", "").int_at("id")
    expect sue.get("/searches").int_at("items.size") == 0
    expect sue.get("/searches/{id}/pipes").status() == 404
      and sue.delete("/searches/{id}").status() == 404
    expect post_search(ed, "All", "").status() == 409
      and post_search(sue, "All", "").status() == 201
    expect post_search(joined("ann", :surveyor), "All", "").status() == 403
  })
}

test "not even a supervisor can tell that an engineer has saved a search" {
  set_time_limit(5m)
  two_worlds.run(with_server, worlds => {
    (sue, ed) = (signed_in("sue"), joined("ed", :engineer))
    _ = worlds.secretly(
      owner: ed,
      outsiders: [sue],
      () => post_search(ed, "Clay", `material = "clay"`, "-code"),
    )

    expect post_search(sue, "Clay", "").status() == 201

    // The test can't make up these writes by itself.
    for code in ["A", "B", "C"] { record_manhole(sue, code, 0) }
    record_pipe(sue, between("AB", "A", "B"))
    expect sue.delete("/manholes/C").status() == 204
    worlds.also_get(["/searches?limit=1"])
  })
}

test "a search that couldn't be run isn't saved" {
  with_server(() => {
    sue = signed_in("sue")
    expect post_search(sue, "Bad", "colour = 1").status() == 400
    expect post_search(sue, "Bad", "", "colour").status() == 400
    expect post_search(sue, "Bad", "street = \"\u{0}\"").status() == 400
    expect sue.get("/searches").int_at("items.size") == 0
  })
}

test "a search that was saved with an unknown flag can be listed and removed, but not run" {
  with_server(() => {
    sue = signed_in("sue")
    id = post_search(sue, "Backwards", "").int_at("id")
    filter = `flag = "reversed"`
    change_rows("update saved_search set filter = {filter} where id = {id}")
    expect sue.get("/searches").text_at("items.0.filter") == filter
    expect_flags_named(sue.get("/searches/{id}/pipes"))
    expect sue.delete("/searches/{id}").status() == 204
  })
}
