import server/scenarios
import ./account { joined, signed_in }
import ./main { play }

with scenarios

test "only a coordinator can add a household, and not under a name that's taken" {
  play(() => {
    cora = signed_in("cora")
    _ = cora.send(Server.households.add("Rose Cottage"))
    expect cora.send(Server.households.add(" rose cottage")) fails e
      and e.message == "There's already a household with that name."
    expect joined("ann").send(Server.households.add("No. 2")) fails e and e.kind is :forbidden
  })
}
