import test_tabs { css }
import server/scenarios { wait }
import ./helpers/samples { date }
import ./helpers/screens { bar, figures }
import ./helpers/steps { add_ferry, add_need, answer_for, mark_as, move_work_in, race, work_called }
import ./helpers/team { chief, manager, signed_in }
import ./main { play }

test "space goes from missing to promised, and is only freed when the hull leaves"
    with scenarios, test_tabs {
  play(() => {
    (kees, anouk) = (chief(), manager())
    (id, tab) = (add_ferry(kees), kees.open_tab("/workshop"))
    tab.click("Ask for space")
    tab.type("Project", "Dredger")
    tab.type("Shelf length (m)", "10")
    tab.type("Needed by", "2027-05-01")
    tab.click("Save")
    expect figures(tab) == "10.00 m, 0.00 m, 0.00 m, 10.00 m"

    answer_for(anouk, id, :scrap)
    wait(10s)
    expect figures(tab) == "10.00 m, 0.00 m, 6.50 m, 3.50 m"
    expect bar(tab) == ["width: 0%;", "width: 65%;"]

    tab.click("Mark M-1 scrapped")
    tab.set_network(:lost_reply(1))
    tab.click("Yes, mark it")
    wait(45s)
    expect figures(tab) == "10.00 m, 6.50 m, 0.00 m, 3.50 m"
    expect bar(tab) == ["width: 65%;", "width: 0%;"]
  })
}

test "work that moves in uses up freed space, and leaves the rest for the next"
    with scenarios, test_tabs {
  play(() => {
    kees = chief()
    id = add_ferry(kees)
    answer_for(manager(), id, :scrap)
    add_need(kees, "Dredger", 1)
    move_work_in(kees, "Dredger")  // Nothing is free yet.
    mark_as(kees, id, :scrapped)
    add_need(kees, "Dredger", 4)
    add_need(kees, "Tug", 5)

    tab = kees.open_tab("/workshop")
    tab.click("Move in Dredger")
    tab.click("Yes, it has")
    expect figures(tab) == "5.00 m, 2.50 m, 0.00 m, 2.50 m"
    tab.click("Move in Tug")
    expect tab.screen().contains("Only 2.50 m has been freed.")
    tab.click("Yes, it has")
    expect figures(tab) == "0.00 m, 0.00 m, 0.00 m, 0.00 m"
  })
}

test "two chiefs who move work in at the same moment don't share the freed space" with scenarios {
  play(() => {
    (kees, piet) = (chief(), chief("Piet"))
    id = add_ferry(kees)
    answer_for(manager(), id, :scrap)
    mark_as(kees, id, :scrapped)
    add_need(kees, "Dredger", 4)
    add_need(kees, "Tug", 5)
    is_same_work = each(true, false)
    moving = ["Dredger", if is_same_work { "Dredger" } else { "Tug" }].map(
      title => Server.space.move_in(Seen.of(work_called(kees, title)))
    )
    statuses = race((kees, moving[0]), (piet, moving[1]))
    shown = kees.send(Server.space.overview()).balance
    if is_same_work {
      expect statuses.sorted() == [200, 400] and shown.freed == 2.5 and shown.needed == 5
    } else {
      expect statuses == [200, 200] and shown.freed == 0 and shown.needed == 0
    }
  })
}

test "late work can still be edited, and removed" with scenarios, test_tabs {
  play(() => {
    kees = chief()
    add_need(kees, "Dredger", 4)
    wait(24h)
    tab = kees.open_tab("/workshop")
    tab.click("Edit Dredger")
    tab.type("Shelf length (m)", "8.2")
    tab.click("Save")
    expect tab.is_visible("Was needed by 1 Mar 2027")
      and tab.texts(css(".needs .number")) == ["8.20 m"]
    tab.click("Remove Dredger")
    tab.click("Remove it")
    expect tab.is_visible("No new work is waiting for space.")
  })
}

test "work can't move in twice, or be asked for in the past" with scenarios {
  play(() => {
    kees = chief()
    add_need(kees, "Dredger", 4)
    seen = Seen.of(work_called(kees, "Dredger"))
    kees.send(Server.space.move_in(seen))
    expect kees.send(Server.space.move_in(seen)) fails e
      and e.message == "Dredger has already moved in."
    expect kees.send(Server.space.remove(seen)) fails e and e.kind is :invalid
    late = NeedForm { title: "Tug", length: 3, due: date("2027-02-28") }
    expect kees.send(Server.space.add(late)) fails e
      and e.message == "That date has already passed."
  })
}

test "only the chief changes the space that's needed" with scenarios {
  play(() => {
    kees = chief()
    add_need(kees, "Dredger", 4)
    waiting = work_called(kees, "Dredger")
    (seen, change) = (Seen.of(waiting), Edit.of(waiting.form, waiting.form))
    for other in [manager(), signed_in("admin")] {
      expect other.send(Server.space.add(waiting.form)) fails e and e.kind is :forbidden
      expect other.send(Server.space.update(waiting.id, change)) fails e and e.kind is :forbidden
      expect other.send(Server.space.remove(seen)) fails e and e.kind is :forbidden
      expect other.send(Server.space.warning(waiting.id)) fails e and e.kind is :forbidden
      expect other.send(Server.space.move_in(seen)) fails e and e.kind is :forbidden
    }
  })
}
