import server/scenarios { kill, start, stored_rows }
import ./scenes { bracket, job_of, open_shop, submit_job, with_server }

test "a job is kept with its parts in order, until it's deleted" with scenarios {
  with_server(() => {
    ann = open_shop("ann")
    id = submit_job(ann, List.filled_by(12, i => bracket("90", name: "part {i}")))
    later = submit_job(ann, [bracket("135")])

    kill()
    start([])
    sheet = ann.get("/jobs/{id}")
    for i in 0..12 { expect sheet.text_at("parts.{i}.name") == "part {i}" }
    expect sheet.json_at("parts.0.die.angle_deg") == "88.00"
    expect ann.get("/jobs").text_at("items.0.id") == later

    expect ann.delete("/jobs/{id}").status() == 204
    expect ann.get("/jobs/{id}").status() == 404
    expect stored_rows("parts").size == 1
  })
}

test "a job with an unknown material is refused whole, and names the part" with scenarios {
  with_server(() => {
    ann = open_shop("ann")
    reply = ann.post("/jobs", job_of([bracket("90"), bracket("90", material: "brass")]))
    expect reply.status() == 422 and reply.text_at("error") == "unknown_material"
    expect reply.text_at("field") == "parts[1].material"
    expect stored_rows("parts").is_empty()
  })
}

test "a part that makes no sense is refused" with scenarios {
  with_server(() => {
    ann = open_shop("ann")
    for parts in [
      List<Text>(),
      [bracket("")],
      [bracket("180.01")],
      [bracket("90,".repeat(50) + "90")],
      [bracket("90", thickness: "0")],
      [bracket("90", shoulders: "1.5,16.5")],
      [bracket("90", safe_depth: none)],
      [bracket("90", safe_depth: "7.995")],
    ] {
      expect ann.post("/jobs", job_of(parts)).status() == 400
    }
  })
}
