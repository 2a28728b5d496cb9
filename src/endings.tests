// Scenes in which a waiting request is overtaken by other bookings.
import server/scenarios
import ../share/examples { biscuit, duke, juniper, ride }
import ./four_owners { Owners, four_owners }
import ./main { play }
import ./requests { ask_for, gone, try_to_agree }
import ./stable { canceling, diary, try_plan }

with scenarios

test "a late yes doesn't book a canceled ride again" {
  play(() => {
    Owners { bo, cy, di, .. } = four_owners()
    (to_cy, to_di) = (ask_for(biscuit, bo), ask_for(duke, bo))
    expect try_to_agree(cy, to_cy) == "saved"
    expect try_plan(bo, canceling(ride(juniper, 1000, 1100))) == "saved"
    expect try_to_agree(di, to_di) == gone
    expect diary(bo, juniper) == ["Orchard 8am–4pm"]
  })
}
