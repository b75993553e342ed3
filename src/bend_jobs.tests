import tasks
import server/scenarios { kill, start, stored_rows, wait }
import ./scenes {
  bracket, expect_conflict, hold_backlog, job_of, log_in, measure, new_sheet, open_shop,
  put_material, release_backlog, s235, sheet_of, submit_behind_backlog, submit_job, with_server,
}

test "a job is kept with its parts in order, until it's deleted" with scenarios {
  with_server(() => {
    ann = open_shop("ann")
    id = submit_job(ann, List.filled_by(12, i => bracket("90", name: "part {i}")))
    later = submit_job(ann, [bracket("135")])

    kill()
    start([])
    sheet = ann.get("/jobs/{id}")
    for i in 0..12 { expect sheet.text_at("parts.{i}.name") == "part {i}" }
    expect sheet.json_at("parts.0.die.angle_deg") == "88.00"
    expect ann.get("/jobs").text_at("items.0.id") == later

    expect ann.delete("/jobs/{id}").status() == 204
    expect ann.get("/jobs/{id}").status() == 404
    expect stored_rows("parts").size == 1
  })
}

test "a job with an unknown material is refused whole, and names the part" with scenarios {
  with_server(() => {
    ann = open_shop("ann")
    reply = ann.post("/jobs", job_of([bracket("90"), bracket("90", material: "brass")]))
    expect reply.status() == 422 and reply.text_at("error") == "unknown_material"
    expect reply.text_at("field") == "parts[1].material"
    expect stored_rows("parts").is_empty()
  })
}

test "a part that makes no sense is refused" with scenarios {
  with_server(() => {
    ann = open_shop("ann")
    for parts in [
      List<Text>(),
      [bracket("")],
      [bracket("180.01")],
      [bracket("90,".repeat(50) + "90")],
      [bracket("90", thickness: "0")],
      [bracket("90", shoulders: "1.5,16.5")],
      [bracket("90", safe_depth: none)],
      [bracket("90", safe_depth: "7.995")],
    ] {
      expect ann.post("/jobs", job_of(parts)).status() == 400
    }
  })
}

test "whatever fails, an accepted job is solved, and a retry doesn't add another" with scenarios {
  set_time_limit(120s)
  with_server(() => {
    ann = open_shop("ann").with_header("idempotency-key", "k")
    size = each(2, 21, 201)
    job = job_of(List.filled_by(size, i => bracket(if i == 0 { "90" } else { "135" })))
    first = simulate(() => {
      reply = ann.post("/jobs", job)
      wait(1s)
      reply
    })

    id = ann.post("/jobs", job).text_at("id")
    if first.end is :status(202) { expect first.text_at("id") == id }
    expect sheet_of(ann, id).json_at("parts.1.bends.0.depth_mm") == "3.26"
    expect ann.get("/jobs").int_at("items.size") == 1
  })
}

test "a job that's deleted as it's solved stays deleted" with scenarios {
  with_server(() => {
    ann = open_shop("ann")
    simulate(only: [], () => {
      ids = tasks.map_index(4, _ => submit_job(ann, [bracket("90"), bracket("135")]))
      expect tasks.map(ids, id => ann.delete("/jobs/{id}").status()) == [204, 204, 204, 204]
      wait(1s)
    })

    expect stored_rows("jobs").is_empty() and stored_rows("parts").is_empty()
  })
}

test "a job keeps the tolerance and springback of when it was sent, however long it waits"
    with scenarios {
  with_server(() => {
    (ann, owner) = (open_shop("ann"), log_in("ann"))
    first = new_sheet(ann, [bracket("100")])
    waiting = submit_behind_backlog(ann, [bracket("100")])

    expect owner.put("/shop", `{"tolerance_deg":0.01}`).status() == 200
    expect measure(ann, first.text_at("id"), "180").json_at("springback_deg") == "2.00"
    later = submit_job(ann, [bracket("100")])
    match each("kept", "narrowed", "deleted") {
      "narrowed" => put_material(owner, s235(lowest: "1", initial: "1", highest: "1"))
      "deleted" => expect owner.delete("/materials/S235").status() == 204
      else => {}
    }

    queued = ann.get("/jobs/{waiting}")
    expect queued.text_at("status") == "queued"
    expect queued.json_at("parts.0.bends") == `[{"target_deg":100.00}]`
    expect measure(ann, waiting, "100").text_at("error") == "no_depth"

    release_backlog()
    expect sheet_of(ann, waiting).json_at("parts") == first.json_at("parts")
    sheet = sheet_of(ann, later)
    expect sheet.json_at("parts.0.springback_deg") == "2.00"
    expect sheet.json_at("parts.0.bends.0")
      == `{"target_deg":100.00,"refused":"between_steps","nearest_deg":99.95}`
  })
}

test "a small shop's job is done before most of a busy shop's earlier ones" with scenarios {
  with_server(() => {
    (busy, small) = (open_shop("ann"), open_shop("bo"))
    backlog = hold_backlog(busy, 40, [bracket("90"), bracket("135")])
    _ = new_sheet(small, [bracket("90")])
    expect busy.get("/jobs").body.count("queued") > 20

    release_backlog()
    for id in backlog { _ = sheet_of(busy, id) }
  })
}

test "a job that's to be solved afresh needs a new idempotency key" with scenarios {
  with_server(() => {
    ann = open_shop("ann", percent: "16")
    order_17 = ann.with_header("idempotency-key", "order-17")
    first = submit_job(order_17, [bracket("90")])
    expect_conflict(order_17.post("/jobs", job_of([bracket("120")])), "key_reused")

    expect ann.delete("/jobs/{first}").status() == 204
    expect submit_job(order_17, [bracket("90")]) == first
    expect ann.get("/jobs/{first}").status() == 404
    expect ann.get("/jobs").int_at("items.size") == 0

    afresh = new_sheet(ann.with_header("idempotency-key", "order-18"), [bracket("90")])
    expect afresh.text_at("id") != first
    expect afresh.json_at("parts.0.bends.0.depth_mm") == "6.24"
  })
}

test "an idempotency key is kept for a day" with scenarios {
  with_server(() => {
    ann = open_shop("ann").with_header("idempotency-key", "order-17")
    first = submit_job(ann, [bracket("90")])
    wait(23h + 59m)
    expect submit_job(ann, [bracket("90")]) == first
    wait(2m)
    expect submit_job(ann, [bracket("90")]) != first
  })
}
