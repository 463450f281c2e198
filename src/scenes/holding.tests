// Scenes in which disputes hold events.
import server/scenarios { wait }
import ./clients { append_all, is_complete, read_events, send, with_server }
import ./file_search { is_in_files, tagged }
import ./samples { ann_alone, ann_and_bo, bo_without_ann, no_notices, only_anns_name }

with scenarios

test "a held event is erased when its last dispute ends, and its later readers are notified too" {
  with_server(() => {
    append_all([tagged(ann_alone, "Ann Ash"), tagged(ann_and_bo, "Ann Ash")])
    for dispute in ["case-1", "case-2"] { expect send("legal", "HOLD {dispute} 2") == `OK {}` }
    expect send("desk", "ERASE t-ann") == `OK {"request":1}`
    expect not read_events("billing", 1, 1).contains("Ann Ash")

    expect send("legal", "RELEASE case-1") == `OK {"released":1}`
    expect send("legal", "RELEASE case-1") == `OK {"released":0}`
    expect send("legal", "HOLDS") == `OK {"holds":[{"position":2,"disputes":["case-2"]}]}`
    expect send("legal", "HOLDS 2") == `OK {"holds":[]}`
    wait(10s)
    expect send("desk", "STATUS 1").contains(`"rewriting":false,"held_count":1,"held":[2]`)
    expect not is_complete(1)
    expect read_events("crm", 2, 1).contains("Ann Ash")

    expect send("legal", "RELEASE case-2") == `OK {"released":1}`
    expect read_events("billing", 2, 1).contains(bo_without_ann)
    expect send("billing", "NOTICES") == no_notices
    expect send("crm", "CONFIRM 1") == `OK {}`
    wait(10s)
    expect is_complete(1) and not is_in_files("Ann Ash")
  })
}

test "a hold that names a missing event holds nothing" {
  with_server(() => {
    append_all([ann_alone])
    expect send("legal", "HOLD case-1 1 2") == "ERR missing"
    expect send("legal", "HOLDS") == `OK {"holds":[]}`
  })
}

test "a hold that comes after an erasure brings nothing back, and keeps no request open" {
  with_server(() => {
    append_all([only_anns_name])
    expect send("desk", "ERASE t-1") == `OK {"request":1}`
    expect send("legal", "HOLD d 1 1") == `OK {}`

    wait(5s)
    expect is_complete(1) and send("desk", "STATUS 1").contains(`"held":[]`)
    expect read_events("crm", 1, 10).contains(`"personal":{},"erased":1`)
    expect send("legal", "HOLDS") == `OK {"holds":[{"position":1,"disputes":["d"]}]}`
    expect send("legal", "RELEASE d") == `OK {"released":1}`
    expect send("crm", "NOTICES") == no_notices
  })
}
