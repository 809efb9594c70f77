import tasks
import test_tabs
import server/scenarios { TestClient, anonymous, checkpoint, kill, start, stored_rows }
import ./account
import ./main { play }
import ./people
import ./reset
import ./roles { Role }
import ./scenes {
  accepts_invitation, account_id, fetch_card, hand_task_over, invitation_from,
  invitation_from_admin, joined, joined_with_id, mailed_code, names_seen_by, signed_in, start_task,
}

test "an admin invites someone as a lead, demotes them, and disables them"
    with scenarios, test_tabs {
  play(() => {
    (office, since) = (signed_in("admin").open_tab("/account"), checkpoint())
    office.click("People")
    office.type("Their name", "ann")
    office.type("Their email", "ann@example.com")
    office.type("Their role", "lead")
    office.click("Invite")
    anonymous().send(Server.reset.set_password(mailed_code("ann", since), "a-password"))

    ann = signed_in("ann")
    expect ann.send(Server.people.list()).size == 2
    office.click("Make ann@example.com member")
    expect ann.send(Server.people.list()) fails e and e.kind is :forbidden
    office.click("Disable ann@example.com")
    expect ann.send(Server.people.list()) fails e and e.kind is :signed_out
  })
}

test "a lead can't give a role, or change their equals or an admin" with scenarios {
  play(() => {
    (ann, _) = (joined("ann", :lead), joined("bo", :lead))
    inviting = Server.people.invite("cy", "cy@example.com", :lead)
    expect ann.send(inviting) fails e and e.kind is :forbidden
    for person in ann.send(Server.people.list()) {
      expect ann.send(Server.people.set_disabled(person.id, true)) fails e and e.kind is :forbidden
    }
  })
}

test "an admin can disable another, even the first, but not themselves" with scenarios {
  play(() => {
    ((ann, ann_id), first) = (joined_with_id("ann", :admin), signed_in("admin"))
    ann.send(Server.people.set_disabled(account_id(ann, "admin"), true))
    expect first.send(Server.people.list()) fails e and e.kind is :signed_out
    expect ann.send(Server.people.set_disabled(ann_id, true)) fails e and e.kind is :forbidden
  })
}

test "the first admin is shown where to invite people, until they have" with scenarios, test_tabs {
  play(() => {
    tab = signed_in("admin").open_tab("/")
    tab.click("Invite your team and set its time zone.")
    expect tab.address() == "/people"
    _ = joined("ann")
    tab.visit("/")
    expect not tab.screen().contains("only one here")
  })
}

// ## Withdrawing an invitation

test "a lead withdraws an invitation, which ends its link and frees its address"
    with scenarios, test_tabs {
  play(() => {
    (lead, (code, _)) = (joined("lea", :lead), invitation_from_admin("ann"))
    tab = lead.open_tab("/people")
    tab.click("Delete ann@example.com")
    expect not tab.screen().contains("ann@example.com") and stored_rows("names").size == 2
    expect anonymous().send(Server.reset.set_password(code, "a-password")) fails _

    (new_code, _) = invitation_from_admin("ann")
    expect anonymous().send(Server.reset.set_password(code, "a-password")) fails _
    anonymous().send(Server.reset.set_password(new_code, "a-password"))
    expect signed_in("ann").send(Server.account.my_name()) == "ann"
  })
}

test "someone who has accepted can't be withdrawn, even once they've been disabled" with scenarios {
  play(() => {
    ((ann, id), admin) = (joined_with_id("ann"), signed_in("admin"))
    task_id = start_task(ann, "Search", 1, 2)
    admin.send(Server.people.set_disabled(id, each(false, true)))
    expect admin.post_call(Server.people.withdraw(id)).status() == 409
    expect fetch_card(admin, task_id).owner == "ann"
  })
}

test "a member can't withdraw an invitation, and a lead can only withdraw a member's"
    with scenarios {
  play(() => {
    (member, lead) = (joined("bo"), joined("lea", :lead))
    ((_, ann_id), (_, cy_id)) =
      (invitation_from_admin("ann"), invitation_from_admin("cy", each(Role.lead, Role.admin)))
    expect anonymous().send(Server.people.withdraw(ann_id)) fails e and e.kind is :signed_out
    expect member.send(Server.people.withdraw(ann_id)) fails e and e.kind is :forbidden
    expect lead.send(Server.people.withdraw(cy_id)) fails e and e.kind is :forbidden
    signed_in("admin").send(Server.people.withdraw(cy_id))
    waiting = lead.send(Server.people.list()).filter(person => person.is_invited)
    expect waiting.map(person => copy person.name) == ["ann"]
  })
}

// Otherwise, withdrawing their invitation would leave the task with no owner.
test "a task can't be handed to someone who hasn't accepted" with scenarios {
  play(() => {
    ((bo, bo_id), (_, ann_id)) = (joined_with_id("bo"), invitation_from_admin("ann"))
    id = start_task(bo, "Search", 1, 2)
    expect hand_task_over(bo, id, from: bo_id, to: ann_id) fails e
      and e.message == "That person isn't on the team."
  })
}

test "if an invitation is accepted as it's withdrawn, just one of those happens" with scenarios {
  play(() => {
    ((code, id), admin) = (invitation_from_admin("ann"), signed_in("admin"))
    replies = simulate(only: [], () => tasks.map_index(2, i => {
      if i == 0 {
        anonymous().post_call(Server.reset.set_password(code, "a-password"))
      } else {
        admin.post_call(Server.people.withdraw(id))
      }
    }))

    (is_accepted, is_withdrawn) = (replies[0].status() == 200, replies[1].status() == 200)
    expect is_accepted != is_withdrawn
    expect admin.send(Server.people.list()).any(person => person.name == "ann") == is_accepted
  })
}

// ## Invitations from someone who's disabled or demoted

test "disabling or demoting someone deletes the invitations that they sent last"
    with scenarios, test_tabs {
  set_time_limit(120s)
  play(() => {
    ((zed, zed_id), lea) = (joined_with_id("Zed", :admin), joined("Lea", :lead))
    (zoes, _) = invitation_from(zed, "Zoe", :admin)
    ((cys, _), _) = (invitation_from(zed, "Cy"), invitation_from(zed, "Di"))
    expect accepts_invitation(cys)
    (dis, _) = invitation_from(lea, "Di")
    kill()
    start([])

    admin = signed_in("admin")
    tab = admin.open_tab("/people")
    tab.click("Make lea@example.com admin")
    expect tab.screen().contains("zoe@example.com")
    tab.click(
      each("Disable zed@example.com", "Make zed@example.com lead", "Make zed@example.com member")
    )
    expect not tab.screen().contains("zoe@example.com")
    expect names_seen_by(admin) == ["Admin", "Cy", "Di", "Lea", "Zed"]
      and not accepts_invitation(zoes)
    admin.send(Server.people.set_disabled(zed_id, false))
    admin.send(Server.people.set_role(zed_id, :admin))
    expect not accepts_invitation(zoes)

    expect signed_in("Cy").send(Server.account.my_name()) == "Cy" and accepts_invitation(dis)
    expect accepts_invitation(invitation_from_admin("Zoe").0)
  })
}

test "changing an invited person's role doesn't make someone their sender" with scenarios {
  play(() => {
    ((zed, zed_id), (lea, lea_id)) = (joined_with_id("Zed", :admin), joined_with_id("Lea", :lead))
    ((code, di_id), admin) = (invitation_from(lea, "Di"), signed_in("admin"))
    zed.send(Server.people.set_role(di_id, :admin))
    admin.send(Server.people.set_disabled(zed_id, true))
    waiting = admin.send(Server.people.list()).filter(person => person.is_invited)
    expect waiting.map(person => (copy person.name, person.role)) == [("Di", :admin)]

    admin.send(Server.people.set_disabled(lea_id, true))
    expect names_seen_by(admin) == ["Admin", "Lea", "Zed"] and not accepts_invitation(code)
  })
}

test "an invitation that's sent or accepted as its sender is removed never works afterward"
    with scenarios {
  is_demotion = each(false, true)
  play(() => {
    simulate(only: [], () => {
      ((zed, zed_id), admin) = (joined_with_id("Zed", :admin), signed_in("admin"))
      (code, _) = invitation_from(zed, "Zoe", :admin)
      replies = tasks.map_index(3, i => match i {
        0 => zed.post_call(Server.people.invite("Cy", "cy@example.com", :admin))
        1 => anonymous().post_call(Server.reset.set_password(code, "a-password"))
        _ if is_demotion => admin.post_call(Server.people.set_role(zed_id, :lead))
        else => admin.post_call(Server.people.set_disabled(zed_id, true))
      })

      expect replies.all(reply => reply.status() < 500) and replies[2].status() == 200
      everyone = admin.send(Server.people.list())
      expect not everyone.any(person => person.is_invited)
      expect everyone.any(person => person.name == "Zoe") == (replies[1].status() == 200)
    })
  })
}

type Who = zed | lea | zoe | cy

type Move =
  | invite(Who, Who, Role)
  | accept(Who)
  | give_role(Who, Role)
  | disable(Who)
  | enable(Who)
  | delete(Who)
  | restart

type Moves = List<Move> where 4 <= it.size <= 12

// `sender` is none once they've accepted. Only then do they have a `client`.
data Account {
  id: Text,
  role: Role,
  is_disabled: Bool = false,
  sender: Who? = none,
  client: TestClient? = none,
}

// `codes` has each person's latest link, whether or not it should still work.
data Roster {
  admin: TestClient,
  accounts: Map<Who, Account> = Map(),
  codes: Map<Who, Text> = Map(),
}

test "an invitation lasts just until its sender is disabled or demoted" (moves: Moves)
    with scenarios {
  set_time_limit(120s)
  compare_roster_after_each(moves)
}

test "a promotion keeps someone's invitations, and a demotion after it doesn't" with scenarios {
  compare_roster_after_each([
    :give_role(:lea, :lead), :give_role(:lea, :admin), :give_role(:lea, :lead),
  ])
}

// Zed has invited Zoe, and Lea has invited Cy. At the end, everyone tries their link.
fn compare_roster_after_each(moves: [Move]) {
  play(() => {
    var roster = Roster { admin: signed_in("admin") }
    for (who, role) in [(Who.zed, Role.admin), (Who.lea, Role.lead)] {
      (client, id) = joined_with_id(who.name, role)
      roster.accounts[who] = Account { id, role, client }
    }

    first: List<Move> = [:invite(:zed, :zoe, :admin), :invite(:lea, :cy, :member)]
    for move in first + moves + Who.all.map(who => Move.accept(who)) {
      roster.follow(move)
      listed = roster.admin.send(Server.people.list()).filter(it => it.name != "Admin")
      expect listed.map(it => (copy it.name, it.is_invited)).sorted()
        == roster.accounts.map((who, it) => (Text(who.name), it.sender is not none)).sorted()
      expect stored_rows("names").size == roster.accounts.size + 1
    }
  })
}

fn Roster.follow(edit self, move: Move) {
  match move {
    :invite(sender, who, role) => {
      (client, since) = (copy (@accounts.get(sender)?.client else return), checkpoint())
      reply = client.post_call(Server.people.invite(who.name, "{who.name}@example.com", role))
      expect reply.status() < 500
      if reply.status() != 200 { return }
      @accounts[who] = Account { id: account_id(@admin, who.name), role, sender }
      @codes[who] = mailed_code(who.name, since)
    }
    :accept(who) => {
      is_waiting = @accounts.get(who)?.sender is not none
      expect accepts_invitation(@codes.get(who) else return) == is_waiting
      _ = @codes.swap_remove(who)
      if is_waiting and edit @accounts.get(who) is some(account) {
        (account.sender, account.client) = (none, signed_in(who.name))
      }
    }
    :give_role(who, role) => {
      edit account = @accounts.get(who) else return
      @admin.send(Server.people.set_role(account.id, role))
      was = replace(edit account.role, role)
      if Int(role) < Int(was) { @accounts.retain((_, it) => it.sender != who) }
    }
    :disable(who) => {
      edit account = @accounts.get(who) else return
      @admin.send(Server.people.set_disabled(account.id, true))
      account.is_disabled = true
      _ = @codes.swap_remove(who)  // That ends their own link too.
      @accounts.retain((_, it) => it.sender != who)
    }
    :enable(who) => {
      edit account = @accounts.get(who) else return
      @admin.send(Server.people.set_disabled(account.id, false))
      if account.is_disabled and account.sender is none { account.client = signed_in(who.name) }
      account.is_disabled = false
    }
    :delete(who) => if @accounts.get(who) is some(account) and account.sender is not none {
      @admin.send(Server.people.withdraw(account.id))
      _ = @accounts.swap_remove(who)
    }
    :restart => {
      kill()
      start([])
    }
  }
}
