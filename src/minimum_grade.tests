import server/scenarios
import ./main { with_server }
import ./people { joined }
import ./sign_in { signed_in }

with scenarios

test "the minimum grade is 5 per thousand until a supervisor changes it" {
  with_server(() => {
    (sue, ed) = (signed_in("sue"), joined("ed", :engineer))
    expect ed.get("/minimum-grade").body == `{"permille":5.0000}`
    expect ed.put("/minimum-grade", `{"permille":1}`).status() == 403
    for bad in ["-1", "1000.0001", "0.00001"] {
      expect sue.put("/minimum-grade", "\{\"permille\":{bad}}").status() == 400
    }

    expect sue.put("/minimum-grade", `{"permille":2.5}`).status() == 200
    expect ed.get("/minimum-grade").body == `{"permille":2.5000}`
  })
}
