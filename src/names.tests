import calls { Edit }
import tasks
import test_tabs { css }
import server/scenarios { anonymous, checkpoint, consistently, start, wait }
import ./account
import ./agenda
import ./main { play }
import ./people
import ./reset
import ./scenes {
  book_own_leave, change_name, first_topic, invitation_from_admin, joined, joined_with_id,
  names_seen_by, post_estimate, signed_in, slipped_task, start_task,
}

// ## Which spellings are one name

expect key_of(" ann  lee ") == key_of("Ann Lee")
expect key_of("Ann\u{a0}\tLee\u{3000}") == key_of("Ann Lee")
expect key_of("ÉLODIE WEISS") == key_of("e\u{301}lodie Weiß")

expect key_of("AnnLee") != key_of("Ann Lee")
expect key_of("Élodie") != key_of("Elodie")
expect key_of("\u{410}nn") != key_of("Ann")   // a Cyrillic A
expect key_of("\u{ff21}nn") != key_of("Ann")  // a wide A

// ## Scenes

const taken = "That name is taken."

test "nobody can change to another's name, even once they're disabled" with scenarios, test_tabs {
  play(() => {
    ((ann, ann_id), bo, admin) = (joined_with_id("Ann"), joined("Bo"), signed_in("admin"))
    change_name(ann, "Ann Lee")
    admin.send(Server.people.set_disabled(ann_id, each(false, true)))
    tab = bo.open_tab("/account")
    tab.type("Your name", " ann  lee ")
    tab.click("Save name")
    expect names_seen_by(admin) == ["Admin", "Ann Lee", "Bo"]
    expect tab.is_visible(taken) and tab.value("Your name") == " ann  lee "

    tab.type("Your name", "BO")
    tab.click("Save name")
    expect names_seen_by(admin) == ["Admin", "Ann Lee", "BO"] and not tab.is_visible(taken)
  })
}

test "an invitation in another's name makes no account and sends no mail"
    with scenarios, test_tabs {
  play(() => {
    change_name(joined("Ann"), "Ann Lee")
    (admin, since) = (signed_in("admin"), checkpoint())
    tab = admin.open_tab("/people")
    tab.type("Their name", "ANN LEE")
    tab.type("Their email", "mal@example.com")
    tab.click("Invite")
    expect names_seen_by(admin) == ["Admin", "Ann Lee"]
    expect tab.is_visible(taken) and tab.value("Their name") == "ANN LEE"
    expect tab.value("Their email") == "mal@example.com"
    expect consistently(20s, () => since.outgoing_calls("MAIL mal@example.com").is_empty())
  })
}

test "an invitation holds its name, can be sent again, and frees the name if it's withdrawn"
    with scenarios {
  play(() => {
    (bo, (_, cy_id), admin) = (joined("Bo"), invitation_from_admin("Cy"), signed_in("admin"))
    expect invitation_from_admin("Cy").1 == cy_id
    expect change_name(bo, "Cy") fails e and e.message == taken
    admin.send(Server.people.withdraw(cy_id))
    change_name(bo, "Cy")
    expect names_seen_by(admin) == ["Admin", "Cy"]
  })
}

test "inviting someone again in another's name leaves their first link working" with scenarios {
  play(() => {
    ((code, _), admin) = (invitation_from_admin("Cy"), signed_in("admin"))
    expect admin.send(Server.people.invite("admin", "cy@example.com", :lead)) fails e
      and e.message == taken
    anonymous().send(Server.reset.set_password(code, "a-password"))
    cy = signed_in("Cy")
    expect cy.send(Server.account.my_name()) == "Cy" and not cy.send(Server.account.is_lead())
  })
}

test "of two changes and an invitation that want a name at once, one gets it" with scenarios {
  play(() => {
    (ann, bo, admin) = (joined("Ann"), joined("Bo"), signed_in("admin"))
    replies = simulate(only: [], () => tasks.map_index(3, i => match i {
      0 => ann.post_call(Server.account.rename(Edit.of(UserName("Ann"), "Cy")))
      1 => bo.post_call(Server.account.rename(Edit.of(UserName("Bo"), "CY")))
      else => admin.post_call(Server.people.invite("cy", "cy@example.com", :member))
    }))

    expect replies.count(reply => reply.contains(taken)) == 2
    expect names_seen_by(admin).count(name => name.lower_ascii() == "cy") == 1
  })
}

test "a name never stops an admin from the settings, and those who share one can go on"
    with scenarios {
  play(() => {
    start(["ADMIN_EMAIL=rescue@example.com"])
    (first, second) = (signed_in("admin"), signed_in("rescue"))
    expect second.send(Server.account.is_admin()) and names_seen_by(second) == ["Admin", "Admin"]

    start([])
    for admin in [copy first, copy second] { _ = start_task(admin, "Search", 1, 2) }
    (keeper, changer) = if each(false, true) { (first, second) } else { (second, first) }
    change_name(keeper, "ADMIN")
    change_name(changer, "Ines")
    expect change_name(changer, "Admin") fails e and e.message == taken
    expect names_seen_by(keeper) == ["ADMIN", "Ines"]
  })
}

test "earlier posts, discussions and leave show people's present names" with scenarios, test_tabs {
  set_time_limit(120s)
  play(() => {
    (ann, lea) = (joined("Ann"), joined("Lea", :lead))
    _ = book_own_leave(ann, 8, 9)
    id = slipped_task(ann)
    lea.send(Server.agenda.tick_off(first_topic(lea), none))
    wait(24h)
    post_estimate(ann, id, 3, 0)
    change_name(ann, "Ann Lee")
    change_name(lea, "Lea Wu")

    tab = ann.open_tab("/tasks/{id}")
    expect tab.texts(css(".timeline small")).count(line => line.starts_with("Ann Lee · ")) == 3
    expect tab.screen().contains("Discussed with Lea Wu")
    tab.visit("/closed")
    expect tab.texts(css("tbody tr > :nth-child(2)")) == ["Ann Lee"]
    tab.visit("/time-off")
    expect tab.texts(css("tbody tr > :nth-child(1)")) == ["Ann Lee"]
  })
}
