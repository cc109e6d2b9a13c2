import tasks
import server/scenarios { anonymous, kill, start }
import ./helpers { joined, post_manhole, record_manhole, signed_in }
import ./main { with_server }

with scenarios

test "a surveyor records a manhole, corrects it and removes it" {
  with_server(() => {
    ann = joined("ann", :surveyor)
    expect post_manhole(ann, "MH-1", 1500, -800, 1200).status() == 201
    expect ann.patch("/manholes/MH-1", `{"invert_mm":-850}`).status() == 200

    kill()
    start([])
    saved = ann.get("/manholes/MH-1")
    expect saved.int_at("rim_mm") == 1500 and saved.int_at("invert_mm") == -850
    expect saved.int_at("area_m2") == 1200

    expect ann.delete("/manholes/MH-1").status() == 204
    expect ann.get("/manholes/MH-1").status() == 404
      and ann.delete("/manholes/MH-1").status() == 404
  })
}

test "an engineer reads manholes and can't change them, and a stranger does neither" {
  with_server(() => {
    record_manhole(signed_in("sue"), "MH-1", 100)
    ed = joined("ed", :engineer)
    expect ed.get("/manholes/MH-1").status() == 200
    expect post_manhole(ed, "MH-2", 1, 0, 0).status() == 403
    expect ed.patch("/manholes/MH-1", `{"invert_mm":0}`).status() == 403
    expect ed.delete("/manholes/MH-1").status() == 403
    expect anonymous().get("/manholes").status() == 401
  })
}

test "a reading that can't be right is refused" {
  with_server(() => {
    sue = signed_in("sue")
    expect post_manhole(sue, "MH-1", 100, 101, 0).text_at("code") == "invert_above_rim"
    expect post_manhole(sue, "MH-1", 10_000_001, 0, 0).status() == 400
    expect post_manhole(sue, "MH-1", 100, 0, -1).status() == 400
    expect post_manhole(sue, "mh-1", 100, 0, 0).status() == 400

    expect post_manhole(sue, "MH-1", 100, 100, 0).status() == 201
    for change in [`{"rim_mm":99}`, `{"invert_mm":12.5}`, `{"area_m2":null}`, `{"code":"MH-2"}`] {
      expect sue.patch("/manholes/MH-1", change).status() == 400
    }
  })
}

test "a code has up to 40 characters, and an area is up to 1,000 square kilometres" {
  with_server(() => {
    sue = signed_in("sue")
    expect post_manhole(sue, "A".repeat(40), 9000, 0, 1_000_000_000).status() == 201
    expect post_manhole(sue, "A".repeat(41), 9000, 0, 0).status() == 400
    expect post_manhole(sue, "B", 9000, 0, 1_000_000_001).status() == 400
  })
}

test "manholes are listed by code, a page at a time" {
  with_server(() => {
    sue = signed_in("sue")
    for code in ["C", "A", "B"] { record_manhole(sue, code, 0) }
    first = sue.get("/manholes?limit=2")
    expect first.int_at("items.size") == 2 and first.text_at("items.1.code") == "B"
    expect sue.get("/manholes?after={first.text_at("next")}").text_at("items.0.code") == "C"
  })
}

test "of two crews who record a manhole at once one is refused, and no correction is lost" {
  with_server(() => {
    crews = [joined("ann", :surveyor), joined("bo", :surveyor)]
    simulate(only: [], () => {
      statuses = tasks.map_index(2, i => post_manhole(crews[i], "MH-1", 900, 100, 0).status())
      expect statuses.sorted() == [201, 409]

      changes = [`{"invert_mm":200}`, `{"area_m2":70}`]
      expect tasks.map_index(2, i => crews[i].patch("/manholes/MH-1", changes[i]).status())
        == [200, 200]
    })

    saved = crews[0].get("/manholes/MH-1")
    expect saved.int_at("invert_mm") == 200 and saved.int_at("area_m2") == 70
  })
}
