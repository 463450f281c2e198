// Scenes in which an operator has a traveler erased from the log and its files.
import server/scenarios { checkpoint, set_disk_fault, wait }
import ./clients { append_all, is_complete, send, with_server }
import ./file_search { is_in_files, tagged }
import ./samples { ann_alone, ann_and_bo, bo_without_ann, only_anns_name, only_bos_name }

with scenarios

test "an erasure keeps every position, and the other traveler's fields" {
  with_server(() => {
    append_all([ann_alone, ann_and_bo])
    expect send("desk", "ERASE t-ann") == `OK {"request":1}`
    expect send("crm", "READ 1 1")
      == `OK {"events":[{"position":1,"fields":{"train":"IC 5"},"personal":{},"erased":1}],"next":2}`
    expect send("crm", "READ 2 1").contains(bo_without_ann)
    expect send("shop", `APPEND k3 {}`) == `OK {"position":3}`
  })
}

test "a producer's retry doesn't bring erased fields back" {
  with_server(() => {
    append_all([ann_alone])
    expect send("desk", "ERASE t-ann") == `OK {"request":1}`
    expect send("shop", "APPEND k1 {ann_alone}") == `OK {"position":1}`
    expect send("crm", "READ 1 9").ends_with(`"personal":{},"erased":1}],"next":2}`)
  })
}

test "an event that only differs in its erased travelers counts as a retry, and isn't stored" {
  with_server(() => {
    append_all([only_anns_name])
    expect send("desk", "ERASE t-1") == `OK {"request":1}`
    expect send("shop", "APPEND k1 {only_bos_name}") == `OK {"position":1}`
    expect send("desk", "TRACE t-2") == `OK {"events":[]}`
    expect send("shop", `APPEND k1 {}`) == "ERR conflict"
  })
}

test "a request for a traveler who isn't in the log only waits for a rewrite" {
  with_server(() => {
    expect send("desk", "STATUS 1") == "ERR missing"
    expect send("desk", "ERASE t-nobody") == `OK {"request":1}`
    expect not is_complete(1)
    wait(5s)
    expect is_complete(1)
  })
}

test "a request is complete only once the values are gone from the files" {
  with_server(() => {
    append_all([tagged(ann_alone, "Ann Ash"), tagged(tagged(ann_and_bo, "Ann Ash"), "Bo Birch")])
    expect send("desk", "ERASE t-ann") == `OK {"request":1}`
    expect is_in_files("Ann Ash") and not is_complete(1)

    wait(5s)
    expect not is_in_files("Ann Ash") and is_complete(1)
    expect is_in_files("Bo Birch")
  })
}

test "the search of the rewritten files finds every value that's left, however alike they are" {
  with_server(() => {
    names = List.filled_by(each(2, 270), i => "Passenger number {i} of the group")
    rows = List.filled_by(names.size, i => tagged("\"t-{i}\":\{\"name\":\"{names[i]}\"}", names[i]))
    append_all(["\{\"personal\":\{{rows.join(",")}}}"])
    expect send("desk", "ERASE t-0") == `OK {"request":1}`
    wait(5s)
    expect is_complete(1) and names.filter(name => not is_in_files(name)) == names[..1]
  })
}

test "an erasure that's saved during a rewrite waits for the next one" {
  with_server(() => {
    append_all([tagged(ann_and_bo, "Bo Birch")])
    expect send("desk", "ERASE t-ann") == `OK {"request":1}`
    set_disk_fault(:slow(200ms))
    wait(1500ms + 250ms * each(0..10))
    expect send("desk", "ERASE t-bo") == `OK {"request":2}`
    expect scenarios.becomes_true(1m, () => is_complete(2))
    expect not is_in_files("Bo Birch")
  })
}

test "a rewrite that fails is logged, and tried again after half a minute" {
  with_server(() => {
    append_all([ann_alone])
    expect send("desk", "ERASE t-ann") == `OK {"request":1}`
    since = checkpoint()
    set_disk_fault(:full)
    wait(5s)
    set_disk_fault(:ok)
    expect since.was_logged("can't rewrite the files yet: ")

    wait(20s)
    expect not is_complete(1)
    wait(15s)
    expect is_complete(1)
  })
}
