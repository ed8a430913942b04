import keys
import tasks
import server/scenarios
import ./team { chief, fit, inspect, minute, remove }

with scenarios
with keys.Keys, KeyChecks = team.test_keys()

fn with_parts(scene: fn()) {
  team.with_server(() => {
    for serial in ["C", "H", "B"] { team.add_part(serial, "any") }
    scene()
  })
}

data InspectionsPage is Json { items: List<InspectionView>, next: Text? }

// Reads every page, two items at a time.
fn ids_covering(serial: Str) -> List<Int> {
  var ids = List<Int>(), after = ""
  loop {
    reply = chief().get("/parts/{serial}/inspections?limit=2&after={after}")
    page = json.decode<InspectionsPage>(reply.body)
    ids.append(page.items.map(item => item.id))
    after = page.next else return ids
  }
}

test "an inspection is listed with all its fields, and is of now and of one part unless it says" {
  with_parts(() => {
    expect chief().post("/inspections", `{"part":"H","result":"fail"}`).body == `{"id":1}`
    _ = inspect("H", "pass", minute(10), with_contents: true)

    listed = team.hire("bo", "pit_wall").get("/parts/H/inspections")
    expect listed.json_at("items.0")
      == `{"id":2,"part":"H","result":"pass","inspected_at":"2027-02-28T00:10:00.000Z",`
        + `"with_contents":true}`
    expect listed.text_at("items.1.result") == "fail"
    expect listed.text_at("items.1.inspected_at").starts_with("2027-03-01T09:00")
    expect listed.json_at("items.1.with_contents") == "false"
  })
}

test "an inspection with contents covers what was inside just then, at any depth" {
  with_parts(() => {
    ids = [9, 10, 19, 20, 30, 40].map(at => inspect("C", "pass", minute(at), with_contents: true))
    _ = [inspect("C", "pass", minute(15)), inspect("H", "fail", minute(15))]
    _ = [
      fit("B", :part("H"), minute(10)),
      fit("H", :part("C"), minute(0), minute(20)),
      fit("H", :part("C"), minute(30)),
    ]
    expect ids_covering("B") == [ids[1], ids[2], ids[4], ids[5]]

    _ = remove("B", minute(40))
    expect ids_covering("B") == [ids[1], ids[2], ids[4]]
  })
}

test "pages come earliest first and then by id, without those that were erased" {
  with_parts(() => {
    _ = fit("B", :part("H"))
    ids = [("B", 30), ("H", 20), ("B", 20), ("H", 20), ("B", 10)].map(
      ((part, at)) => inspect(part, "pass", minute(at), with_contents: true)
    )
    expect ids_covering("B") == [ids[4], ids[1], ids[2], ids[3], ids[0]]
    expect ids_covering("H") == [ids[1], ids[3]]

    expect chief().delete("/inspections/{ids[1]}").status() == 204
    expect chief().delete("/inspections/{ids[1]}").status() == 404
    expect ids_covering("B") == [ids[4], ids[2], ids[3], ids[0]]
  })
}

test "an inspection that can't have happened is refused" {
  with_parts(() => {
    for (body, field) in [
      (`{"part":"H","result":"fail","with_contents":true}`, "with_contents"),
      (`{"part":"H","result":"maybe"}`, "result"),
      (`{"part":"H"}`, "result"),
      (`{"part":"H","result":"pass","inspected_at":"2027-03-01T09:02:00Z"}`, "inspected_at"),
      (`{"part":"H","result":"pass","inspected_at":"1899-12-31T23:59:59Z"}`, "inspected_at"),
    ] {
      reply = chief().post("/inspections", body)
      expect reply.status() == 400 and reply.text_at("field") == field
    }

    expect ids_covering("H") == []
    expect chief().post("/inspections", `{"part":"Z","result":"pass"}`).status() == 404
    expect chief().get("/parts/Z/inspections").status() == 404
  })
}

test "inspections that are recorded at once are all kept, and one is erased only once" {
  with_parts(() => {
    ids = tasks.map_index(3, at => inspect("H", "fail", minute(at)))
    statuses = tasks.map_index(2, _ => chief().delete("/inspections/{ids[0]}").status())
    expect statuses.sorted() == [204, 404] and ids_covering("H") == ids[1..]
  })
}

test "a retry records an inspection exactly once, whatever failed" {
  set_time_limit(5m)
  with_parts(() => {
    (sender, body) = (team.keyed("k"), `{"part":"H","result":"pass"}`)
    _ = simulate(() => sender.post("/inspections", body))
    reply = sender.post("/inspections", body)
    expect reply.status() == 201 and ids_covering("H") == [reply.int_at("id")]
  })
}

// ## A failure that gives no time

fn verdicts_on(serial: Str) -> List<(Verdict, Moment)> {
  listed = json.decode<InspectionsPage>(chief().get("/parts/{serial}/inspections").body)
  listed.items.map(item => (item.result, item.inspected_at))
}

// The scene begins just after 2027-03-01T09:00:00Z.
const start = Moment.from_seconds(1_803_891_600)
const ahead = start + 50s

test "a failure with no time quarantines a part whose pass is dated ahead of the clock" {
  with_parts(() => {
    _ = inspect("H", "pass", ahead, with_contents: each(false, true))
    failure = inspect("H", "fail", none)
    expect team.is_quarantined("H") and verdicts_on("H") == [(:pass, ahead), (:fail, ahead)]

    expect chief().delete("/inspections/{failure}").status() == 204
    given = each(json.decode<Moment>(`"2026-07-04T09:00:00Z"`), ahead - 1ms)
    _ = inspect("H", "fail", given)
    expect not team.is_quarantined("H") and verdicts_on("H") == [(:fail, given), (:pass, ahead)]
  })
}

test "it takes the latest pass's time to the microsecond, and only a later pass releases it" {
  with_parts(() => {
    for at in [start - 1h, ahead + 1us, ahead] { _ = inspect("H", "pass", at) }
    _ = [inspect("H", "fail", none), inspect("H", "pass", none), inspect("H", "pass", ahead + 1us)]
    expect team.is_quarantined("H") and verdicts_on("H")[1].1 < start + 1s
    _ = inspect("H", "pass", ahead + 2us)
    expect not team.is_quarantined("H")
  })
}

test "it's dated now despite an earlier pass, a later failure, or a pass of another part" {
  with_parts(() => {
    _ = [fit("B", :part("H")), fit("H", :part("C"))]
    _ = [inspect("C", "pass", ahead, with_contents: true), inspect("B", "pass", ahead)]
    _ = [inspect("H", "pass", start - 1h), inspect("H", "fail", ahead), inspect("H", "fail", none)]
    (verdict, at) = verdicts_on("H")[1]
    expect verdict is :fail and start <= at < start + 1s
  })
}

test "it isn't refused if the clock has gone back since the pass" {
  with_parts(() => {
    _ = inspect("H", "pass", ahead)
    scenarios.move_clock(-10m)
    _ = inspect("H", "fail", none)
    expect team.is_quarantined("H") and verdicts_on("H") == [(:pass, ahead), (:fail, ahead)]
  })
}

test "failures that are recorded at once all take the pass's time, and keep it if that's erased" {
  with_parts(() => {
    pass = inspect("H", "pass", ahead)
    _ = tasks.map_index(3, _ => inspect("H", "fail", none))
    expect chief().delete("/inspections/{pass}").status() == 204
    expect verdicts_on("H") == [(:fail, ahead), (:fail, ahead), (:fail, ahead)]
  })
}
