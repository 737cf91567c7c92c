import test_tabs { css, open_tab }
import server/scenarios { anonymous }
import ./helpers/accounts { id_of, invite_by_form, invited, sign_in_by_form, signed_in }
import ./helpers/bridge_page { rings }
import ./helpers/office { two_bridges }
import ./main { play }
import ./people
import ./reset

test "an admin invites a biologist, demotes them, and disables them" with scenarios, test_tabs {
  play(() => {
    office = signed_in("admin").open_tab("/")
    office.click("Your account")
    office.click("People")
    code = invite_by_form(office, "ann", :biologist)
    anonymous().send(Server.reset.set_password(code, "a-password"))

    ann = signed_in("ann")
    expect ann.send(Server.people.list()).size == 2
    office.click("Change ann@example.com")
    office.click("Make field staff")
    expect ann.send(Server.people.list()) fails e and e.kind is :forbidden
    office.click("Change ann@example.com")
    office.click("Disable")
    expect ann.send(Server.people.list()) fails e and e.kind is :signed_out
  })
}

test "a withdrawn invitation's link stops working, and its address can be invited again"
    with scenarios, test_tabs {
  play(() => {
    (office, _) = two_bridges()
    desk = office.bea.open_tab("/people")
    first_code = invite_by_form(desk, "cy")
    expect desk.count(css("main li"), showing: "cy@example.com") == 1
    desk.click("Change cy@example.com")
    desk.click("Withdraw the invitation")
    expect not desk.has_text(css("main"), "cy@example.com")

    tab = open_tab("/reset#{first_code}")
    tab.type("Password", "a-password")
    tab.click("Set password")
    expect tab.is_visible("This link has been used or has expired.")

    second_code = invite_by_form(desk, "cy")
    anonymous().send(Server.reset.set_password(second_code, "a-password"))
    expect signed_in("cy").send(Server.account.my_name()) == "cy"
  })
}

test "a disabled account's reports still count, and it signs in again once it's enabled"
    with scenarios, test_tabs {
  play(() => {
    (office, _) = two_bridges()
    office.report("2026-06-04", :unchecked, :occupied)
    desk = office.bea.open_tab("/people")
    desk.click("Change ann@example.com")
    desk.click("Disable")
    phone = open_tab("/bridges/{office.bridge_id}")
    sign_in_by_form(phone, "ann", "a-password")
    expect phone.is_visible("That account has been disabled.")

    row = "Jun 4, 2026 Unchecked Occupied ann Correct day"
    bridge = office.open_bridge(office.bea)
    expect bridge.texts(css("tbody tr")) == ["{row} Review"] and rings(bridge, 22)[0] == "occupied"

    desk.click("Change ann@example.com")
    desk.click("Enable")
    sign_in_by_form(phone, "ann", "a-password")
    expect phone.texts(css("tbody tr")) == [row]
  })
}

test "a biologist can't give a role, or change their equals or an admin" with scenarios {
  play(() => {
    ((ann, _), _) = (invited("ann", :biologist), invited("bo", :biologist))
    inviting = Server.people.invite("cy", "cy@example.com", :biologist)
    expect ann.send(inviting) fails e and e.kind is :forbidden
    for person in ann.send(Server.people.list()) {
      expect ann.send(Server.people.set_disabled(person.id, true)) fails e and e.kind is :forbidden
    }
  })
}

test "an admin can disable another, even the first, but not themselves" with scenarios {
  play(() => {
    ((ann, ann_id), first) = (invited("ann", :admin), signed_in("admin"))
    ann.send(Server.people.set_disabled(id_of(ann, "admin"), true))
    expect first.send(Server.people.list()) fails e and e.kind is :signed_out
    expect ann.send(Server.people.set_disabled(ann_id, true)) fails e and e.kind is :forbidden
  })
}
