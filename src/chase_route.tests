import server/scenarios { day, wait }
import ./bureau { harvested, missed, set_up, with_server }

test "a supervisor sees which late returns are holding up the estimate" with scenarios {
  with_server(() => {
    okara = set_up("okara")
    for village in ["a", "b"] { _ = okara.report(village, harvested(1000)) }
    _ = okara.report("y", missed)
    wait(day * 5)

    listed = okara.get("chase-list")
    expect listed.int_at("items.size") == 2
    expect listed.text_at("items.0.village") == "x" and listed.text_at("items.0.status") == "late"
    expect listed.text_at("items.0.name") == "چک x"
    expect listed.text_at("items.0.due_on") == "2027-03-05"
    expect listed.json_at("items.0.closes_gap_acres") == "80.00"
    expect listed.json_at("items.0.holds_up_estimate") == "true"
    expect listed.text_at("items.1.village") == "c"
    expect listed.json_at("items.1.holds_up_estimate") == "false"
    expect listed.text_at("needs_reserve.0.village") == "y"
    expect okara.field.get("{okara.round}/chase-list").status() == 403
  })
}
