import server/access_test { Customer }
import server/scenarios
import ./helpers {
  between, joined, post_search, put_minimums, record_manhole, record_pipe, signed_in,
}
import ./main { with_server }

fn set_up_team(name: Str) -> Customer {
  (surveyor, engineer) = (joined("{name}.crew", :surveyor), joined(name, :engineer))
  prefix = name.upper_ascii()
  for end in ["A", "B", "C"] { record_manhole(surveyor, "{prefix}-{end}", 0) }
  record_pipe(surveyor, between("{prefix}-AB", "{prefix}-A", "{prefix}-B"))
  record_pipe(surveyor, between("{prefix}-BA", "{prefix}-B", "{prefix}-A"))
  _ = put_minimums(signed_in("sue"), 5, [(150, 6), (300, 2)])
  for number in 0..2 { _ = post_search(engineer, "{name} {number}", "") }
  _ = engineer.get("/searches?after={engineer.get("/searches?limit=1").text_at("next")}")

  Customer {
    people: [engineer, surveyor],
    staff: [signed_in("sue")],
    staff_only: ["/people/*", "PUT /minimum-grade"],
    refused: [
      (surveyor, "/searches/*"),
      (surveyor, "/flagged.csv"),
      (engineer, "POST PUT PATCH DELETE /* except /searches/* /login /logout /password/*"),
    ],
  }
}

// This finds each route by itself, including any that's added later.
test "each route keeps to its roles, and saved searches stay private" with scenarios {
  set_time_limit(5m)
  access_test.run(with_server, set_up_team, [
    :shared("/manholes/*"),
    :shared("/pipes/*"),
    :shared("/catchments/*"),
    :shared("/loops"),
    :shared_reply("GET /minimum-grade"),
    :shared("/flagged.csv"),
    :shared_reply("GET /searches/:id/pipes"),
  ])
}
