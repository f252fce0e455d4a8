// An invitation only lasts while its sender could still send it.
import server/scenarios { TestClient, anonymous, checkpoint, kill, start }
import ./account { mailed_code, signed_in }
import ./main { play }
import ./people { id_of, invited }
import ./reset
import ./roles { Role }

// Returns the code in their link.
fn invite(sender: TestClient, name: Str, role: Role) -> Text {
  since = checkpoint()
  sender.send(Server.people.invite(name, "{name}@example.com", role))
  mailed_code(name, since)
}

// Returns whether the link worked.
fn accept(code: Text) -> Bool {
  anonymous().send(Server.reset.set_password(code, "a-password")) catch e {
    expect e.kind is :forbidden | :invalid
    return false
  }

  true
}

// Lists everyone in People but the first admin, as in "fay admin invited".
fn listed(admin: TestClient) -> List<Text> {
  everyone = admin.send(Server.people.list()).filter(it => it.name != "Admin")
  everyone
    .map(it => "{it.name} {it.role.name}{if it.is_invited { " invited" } else { "" }}")
    .sorted()
}

test "a demotion withdraws the invitations that their sender could no longer send" with scenarios {
  play(() => {
    (admin, (eve, eve_id), (cora, _)) =
      (signed_in("admin"), invited("eve", :admin), invited("cora", :coordinator))
    (fay, gus) = (invite(eve, "fay", :admin), invite(eve, "gus", :resident))
    expect accept(invite(eve, "hal", :admin))
    ida = invite(cora, "ida", :resident)
    eve.send(Server.people.set_role(id_of(eve, "ida"), :admin))
    kill()
    start([])
    admin.send(Server.people.set_role(eve_id, :coordinator))
    expect not accept(fay) and not accept(ida)
    expect listed(admin)
      == ["cora coordinator", "eve coordinator", "gus resident invited", "hal admin"]
    expect accept(gus) and signed_in("hal").send(Server.account.is_admin())
  })
}

test "an invitation stays withdrawn when its sender is enabled again" with scenarios {
  play(() => {
    (admin, (eve, eve_id)) = (signed_in("admin"), invited("eve", :admin))
    (fay, _) = (invite(eve, "fay", :admin), invite(eve, "gus", :resident))
    gus = invite(admin, "gus", :resident)
    for is_disabled in [true, false] { admin.send(Server.people.set_disabled(eve_id, is_disabled)) }
    expect not accept(fay) and accept(gus)
    expect listed(admin) == ["eve admin", "gus resident"]
    expect accept(invite(admin, "fay", :admin)) and not accept(fay)
  })
}
