// An invitation only lasts while its sender could still send it.
import calls { Seen }
import tasks
import server/scenarios { TestClient, anonymous, kill, start }
import ./account
import ./main { play }
import ./people
import ./reset
import ./roles { Role }
import ./streets
import ./helpers/neighbors { accept, id_of, invite, invited, move, signed_in }

// Lists everyone in People but the first admin, as in "fay admin invited".
fn listed(admin: TestClient) -> List<Text> {
  everyone = admin.send(Server.people.list()).filter(it => it.name != "Admin")
  everyone
    .map(it => "{it.name} {it.role.name}{if it.is_invited { " invited" } else { "" }}")
    .sorted()
}

test "a demotion withdraws the invitations that their sender could no longer send" with scenarios {
  play(() => {
    (admin, (eve, eve_id), (cora, _)) =
      (signed_in("admin"), invited("eve", :admin), invited("cora", :coordinator))
    (fay, gus) = (invite(eve, "fay", :admin), invite(eve, "gus", :resident))
    expect accept(invite(eve, "hal", :admin))
    ida = invite(cora, "ida", :resident)
    eve.send(Server.people.set_role(id_of(eve, "ida"), :admin))
    kill()
    start([])
    admin.send(Server.people.set_role(eve_id, :coordinator))
    expect not accept(fay) and not accept(ida)
    expect listed(admin)
      == ["cora coordinator", "eve coordinator", "gus resident invited", "hal admin"]
    expect accept(gus) and signed_in("hal").send(Server.account.is_admin())
  })
}

test "an invitation stays withdrawn when its sender is enabled again" with scenarios {
  play(() => {
    (admin, (eve, eve_id)) = (signed_in("admin"), invited("eve", :admin))
    (fay, _) = (invite(eve, "fay", :admin), invite(eve, "gus", :resident))
    gus = invite(admin, "gus", :resident)
    for is_disabled in [true, false] { admin.send(Server.people.set_disabled(eve_id, is_disabled)) }
    expect not accept(fay) and accept(gus)
    expect listed(admin) == ["eve admin", "gus resident"]
    expect accept(invite(admin, "fay", :admin)) and not accept(fay)
  })
}

test "a coordinator can withdraw a resident's invitation, and can't touch an admin's"
    with scenarios {
  play(() => {
    ((eve, _), (cora, _)) = (invited("eve", :admin), invited("cora", :coordinator))
    (fay, gus) = (invite(eve, "fay", :admin), invite(eve, "gus", :resident))
    (fay_id, gus_id) = (id_of(eve, "fay"), id_of(eve, "gus"))
    expect cora.send(Server.people.list()).filter(it => it.may_change).map(it => copy it.id)
      == [gus_id]
    expect invite(cora, "fay", :resident) fails e and e.kind is :forbidden
    expect cora.send(Server.people.withdraw(fay_id)) fails e and e.kind is :forbidden
    for role in Role.all {
      expect cora.send(Server.people.set_role(gus_id, role)) fails e
        and e.message == "You aren't allowed to do that."
    }

    cora.send(Server.people.withdraw(gus_id))
    expect accept(fay) and signed_in("fay").send(Server.account.is_admin())
    expect not accept(gus)
  })
}

test "an invitation ends with its sender even if its guest was disabled or moved" with scenarios {
  play(() => {
    (admin, (eve, eve_id)) = (signed_in("admin"), invited("eve", :admin))
    (gus, ida) = (invite(eve, "gus", :admin), invite(eve, "ida", :coordinator))
    admin.send(Server.people.set_disabled(id_of(admin, "gus"), true))
    move("ida", from: none, to: "Elm")
    kill()
    start([])
    admin.send(Server.people.set_disabled(eve_id, true))
    expect listed(admin) == ["eve admin"] and not accept(gus) and not accept(ida)
    elm = copy admin.send(Server.streets.usage())[0]
    expect elm.residents == 0 and elm.may_remove
    admin.send(Server.streets.remove(Seen.of(elm.street)))
  })
}

// The first admin, who is the boss, changes Eve's and Cora's accounts. Any of the three may invite.
type Sender = eve | cora | boss
type Clerk = eve | cora
type Guest = fay | gus

type Step =
  | invite(by: Sender, guest: Guest, role: Role)
  | set_guests_role(by: Sender, guest: Guest, role: Role)
  | set_role(clerk: Clerk, role: Role)
  | set_disabled(clerk: Clerk, is_disabled: Bool)
  | accept(guest: Guest)

type Steps = List<Step> where it.size <= 10

data Account { client: TestClient, id: Text, role: Role, is_disabled: Bool = false }
data Invitation { sender: Sender, role: Role, code: Text, is_accepted: Bool = false }

// `ended` has the codes of the invitations that were withdrawn or sent again.
data Model { staff: List<Account>, guests: Map<Guest, Invitation> = Map(), ended: List<Text> = [] }

fn Model.could_send(self, sender: Sender, role: Role) -> Bool {
  account = @staff[Int(sender)]
  not account.is_disabled
    and (account.role == :admin or (account.role == :coordinator and role == :resident))
}

fn Model.take_step(edit self, step: Step) {
  boss = copy @staff[Int(Sender.boss)].client
  match step {
    :invite(by, guest, role) => {
      earlier = copy @guests.get(guest)
      is_allowed = @could_send(by, role)
        and earlier?.is_accepted != true
        and @could_send(by, earlier?.role else role)
      code = invite(@staff[Int(by)].client, guest.name, role) catch _ {
        expect not is_allowed
        return
      }

      expect is_allowed
      if earlier is some(replaced) { @ended.push(replaced.code) }
      @guests[guest] = Invitation { sender: by, role, code }
    }
    :set_guests_role(by, guest, role) => {
      invitation = copy @guests.get(guest) else return
      setting = Server.people.set_role(id_of(boss, guest.name), role)
      is_allowed = @could_send(by, :admin)
      expect (@staff[Int(by)].client.post_call(setting).status() < 300) == is_allowed
      if is_allowed {
        @guests[guest] = Invitation { ..invitation, sender: by, role }
      }
    }
    :set_role(clerk, role) => {
      edit account = @staff[Int(clerk)]
      boss.send(Server.people.set_role(account.id, role))
      account.role = role
    }
    :set_disabled(clerk, is_disabled) => {
      edit account = @staff[Int(clerk)]
      boss.send(Server.people.set_disabled(account.id, is_disabled))
      if account.is_disabled and not is_disabled { account.client = signed_in(clerk.name) }
      account.is_disabled = is_disabled
    }
    :accept(guest) => {
      invitation = copy @guests.get(guest) else return
      expect accept(invitation.code) != invitation.is_accepted
      @guests[guest] = Invitation { ..invitation, is_accepted: true }
    }
  }
}

fn Model.withdraw_what_could_not_be_sent(edit self) {
  for guest in Guest.all {
    invitation = copy @guests.get(guest) else continue
    if invitation.is_accepted or @could_send(invitation.sender, invitation.role) { continue }
    @ended.push(invitation.code)
    _ = @guests.swap_remove(guest)
  }
}

fn play_steps(steps: [Step]) {
  play(() => {
    (boss, (eve, eve_id), (cora, cora_id)) =
      (signed_in("admin"), invited("eve", :admin), invited("cora", :coordinator))
    var model = Model {
      staff: [
        Account { client: eve, id: eve_id, role: :admin },
        Account { client: cora, id: cora_id, role: :coordinator },
        Account { client: boss, id: id_of(boss, "admin"), role: :admin },
      ],
    }

    // The opening leaves an invitation from each clerk, and the close tries those that are left.
    opening: List<Step> = [:invite(:eve, :fay, :admin), :invite(:cora, :gus, :resident)]
    for step in opening + steps + Guest.all.map(guest => Step.accept(guest)) {
      model.take_step(step)
      model.withdraw_what_could_not_be_sent()
      guests = model.guests.map(
        (guest, it) => "{guest.name} {it.role.name}{if it.is_accepted { "" } else { " invited" }}"
      )
      expect listed(boss)[2..] == guests.sorted()
    }

    expect not model.ended.any(code => accept(code))
  })
}

test "an invitation works exactly while its sender could send it" (steps: Steps) with scenarios {
  set_time_limit(2m)
  play_steps(steps)
}

test "an invitation ends with its latest sender's right, however that's gained or lost"
    with scenarios {
  set_time_limit(2m)
  clerk = each(Clerk.eve, Clerk.cora)
  play_steps([
    each(
      :invite(:eve, :gus, :resident),
      :set_guests_role(:eve, :gus, :coordinator),
      :set_guests_role(:boss, :fay, :admin),
      :accept(:fay),
    ),
    each(:set_role(clerk, :coordinator), :set_role(clerk, :resident), :set_disabled(clerk, true)),
    :set_role(clerk, :admin),
  ])
}

test "an invitation that's sent or accepted as its sender is disabled doesn't outlast that"
    with scenarios {
  set_time_limit(2m)
  play(() => {
    (admin, (eve, eve_id)) = (signed_in("admin"), invited("eve", :admin))
    fay = invite(eve, "fay", :admin)
    requests = [
      anonymous().new_call(Server.reset.set_password(fay, "a-password")),
      eve.new_call(Server.people.invite("gus", "gus@example.com", :admin)),
      admin.new_call(Server.people.set_disabled(eve_id, true)),
    ]
    statuses = simulate(only: [], () => tasks.map_index(3, i => requests[i].send().status()))
    expect statuses[2] < 300 and statuses.all(it => it < 500)
    expect listed(admin)
      == if statuses[0] < 300 { ["eve admin", "fay admin"] } else { ["eve admin"] }
  })
}
