import keys
import tasks
import server/scenarios
import ./bodies { cancel_everything }
import ./samples { camera_order }
import ./scenes { account, expect_conflict, test_keys, with_cameras, with_two_orders }

with scenarios, Keys, keys.KeyChecks = test_keys()

test "a locked line doesn't move, by itself, with its bundle or as a gift" {
  with_cameras(team => {
    team.record(camera_order("1002"))
    expect team.lock("1001", "battery").int_at("quantity") == 4
    expect team.lock("1001", "album").status() == 200
    expect_conflict(team.split("1001", "battery", 2), "line_locked")
    expect_conflict(team.move("1001", "camera", 1, "1002"), "line_locked")
    expect_conflict(team.split("1001", "film", 3), "line_locked")
    expect_conflict(team.combine("1001", "1002"), "line_locked")

    // The other lines can still leave, and others can still come.
    expect team.split("1001", "strap", 1).status() == 201
    expect team.combine("1002", "1001").status() == 200
  })
}

test "a line has one picker, and can move again once it's unlocked" {
  with_cameras(team => {
    (kim, path) = (account("warehouse", "kim"), team.lock_path("1001", "strap"))
    expect team.agent.post(path, "").status() == 403
    for _ in 0..2 { expect team.picker.post(path, "").status() == 200 }
    expect_conflict(kim.post(path, ""), "line_locked")
    expect team.agent.delete(path).status() == 403
    for _ in 0..2 { expect kim.delete(path).status() == 204 }
    expect team.split("1001", "strap", 1).status() == 201
    expect kim.post(path, "").status() == 404

    // A line that has moved gets the same answer if its order was emptied.
    last_path = team.lock_path("1001.2", "strap")
    expect team.combine("1001.2", "1001").status() == 200
    expect kim.post(last_path, "").status() == 404
  })
}

test "units that come while their item is being picked wait on a line of their own" {
  with_cameras(team => {
    before = team.agent.get("/orders/1001")
    _ = team.split("1001", "camera", 1)
    path = team.lock_path("1001", "camera")
    locked = team.picker.post(path, "")
    expect team.combine("1001.2", "1001").json_at("to.lines.0") == locked.body
    expect team.contents("1001").starts_with("1 camera, 1 camera, 4 battery")

    // The bundle that isn't being picked can leave again, but the other can't.
    expect_conflict(team.split("1001", "battery", 4), "line_locked")
    expect team.split("1001", "battery", 2).status() == 201
    expect team.combine("1001.3", "1001").status() == 200

    expect team.picker.delete(path).status() == 204
    expect team.agent.get("/orders/1001").body == before.body
  })
}

test "a line that an order never had gets 404 once it's shipped, and 409 once it's cancelled" {
  method = each("POST", "DELETE")
  with_two_orders(team => {
    team.lock_all("A", ["mug", "lamp"])
    expect team.picker.post("/orders/A/ship", "").status() == 200
    expect team.agent.post("/orders/B/cancel", cancel_everything).status() == 200

    expect_conflict(team.picker.call(method, team.lock_path("A", "mug"), ""), "order_shipped")
    expect team.picker.call(method, "/orders/A/lines/1/lock", "").status() == 404
    expect_conflict(team.picker.call(method, "/orders/B/lines/1/lock", ""), "order_cancelled")
  })
}

test "if a line is locked as it's moved, only one of those happens" {
  with_cameras(team => {
    path = team.lock_path("1001", "strap")
    body = bodies.split([team.units("1001", "strap", 1)])
    statuses = simulate(only: [], () => tasks.map_index(2, i => {
      if i == 0 { return team.picker.post(path, "").status() }
      team.agent.post("/orders/1001/split", body).status()
    }))

    expect statuses == [200, 409] or statuses == [404, 201]
    expect team.contents("1001").contains("strap") == (statuses[0] == 200)
  })
}

test "a retried lock is refused once the line is unlocked or someone else's" {
  with_cameras(team => {
    (kim, path) = (account("warehouse", "kim"), team.lock_path("1001", "strap"))
    pat = team.picker.with_header("idempotency-key", "k")
    for _ in 0..2 { expect pat.post(path, "").status() == 200 }

    expect kim.delete(path).status() == 204
    expect_conflict(pat.post(path, ""), "lock_lost")
    expect team.agent.get("/orders/1001").json_at("lines.4.is_locked") == "false"

    expect kim.post(path, "").status() == 200
    expect_conflict(pat.post(path, ""), "lock_lost")
    expect_conflict(team.picker.with_header("idempotency-key", "new").post(path, ""), "line_locked")
    expect kim.post(path, "").status() == 200
  })
}

test "a retried lock is refused once the line has left its order" {
  with_cameras(team => {
    path = team.lock_path("1001", "strap")
    pat = team.picker.with_header("idempotency-key", "m")
    expect pat.post(path, "").status() == 200
    expect account("warehouse", "kim").delete(path).status() == 204
    expect team.split("1001", "strap", 1).status() == 201

    expect_conflict(pat.post(path, ""), "lock_lost")
    for number in ["1001", "1001.2"] {
      expect not team.agent.get("/orders/{number}").contains(`"is_locked":true`)
    }
  })
}

test "a retried lock gets 200 once its picker holds the line again, and after it's shipped" {
  with_cameras(team => {
    _ = team.split("1001", "strap", 1)
    path = team.lock_path("1001.2", "strap")
    pat = team.picker.with_header("idempotency-key", "k")
    first = pat.post(path, "")
    expect team.picker.delete(path).status() == 204
    expect team.picker.post(path, "").status() == 200
    expect pat.post(path, "").body == first.body
    expect team.picker.post("/orders/1001.2/ship", "").status() == 200
    expect pat.post(path, "").body == first.body
  })
}

type OneOfTwo = Int where 0 <= it <= 1
type Lock { picker: OneOfTwo, order: OneOfTwo, key: OneOfTwo? }

// `retry` sends one of the earlier locks again, counting back from the last.
type Step = lock(Lock) | retry(u8) | unlock(OneOfTwo) | move
type Steps = List<Step> where it.size <= 20

// Two pickers want one strap, which an agent moves back and forth between two orders.
test "a picker is told that a line is theirs just while it is" (steps: Steps) {
  set_time_limit(5m)
  with_cameras(team => {
    team.record(camera_order("1002"))
    pickers = [copy team.picker, account("warehouse", "kim")]
    (numbers, id) = (["1001", "1002"], team.line("1001", "strap"))
    paths = numbers.map(number => "/orders/{number}/lines/{id}/lock")
    var holder: Int? = none, place = 0, sent = List<Lock>(), done = List<Lock>()
    for step in [Step.lock(Lock { picker: 0, order: 0, key: 0 })] + steps {
      lock = match step {
        :lock(new) => new
        :retry(back) => sent[sent.size - 1 - back % sent.size]
        :unlock(picker) => {
          expect pickers[picker].delete(paths[place]).status() == 204
          holder = none
          continue
        }
        :move => {
          body = bodies.move([bodies.whole_line(id)], numbers[1 - place])
          status = team.agent.post("/orders/{numbers[place]}/move", body).status()
          expect status == if holder is none { 200 } else { 409 }
          if holder is none { place = 1 - place }
          continue
        }
      }

      var picker = copy pickers[lock.picker]
      if lock.key is some(key) {
        picker = picker.with_header("idempotency-key", "{lock.order}-{key}")
      }

      reply = picker.post(paths[lock.order], "")
      sent.push(lock)

      is_retry = lock.key is not none and done.has(lock)
      if not is_retry and lock.order == place and holder is none { holder = lock.picker }
      if lock.order == place and holder == some(lock.picker) {
        expect reply.status() == 200 and reply.json_at("is_locked") == "true"
        done.push(lock)
      } else if is_retry {
        expect_conflict(reply, "lock_lost")
      } else if lock.order == place {
        expect_conflict(reply, "line_locked")
      } else {
        expect reply.status() == 404
      }

      is_locked = team.agent.get("/orders/{numbers[place]}").contains(`"is_locked":true`)
      expect is_locked == (holder is not none)
    }
  })
}

test "if a lock is retried as a colleague takes the line, it's never taken back" {
  with_cameras(team => {
    (kim, path) = (account("warehouse", "kim"), team.lock_path("1001", "strap"))
    pat = team.picker.with_header("idempotency-key", "k")
    expect pat.post(path, "").status() == 200
    replies = simulate(only: [], () => tasks.map_index(2, i => {
      if i == 0 { return pat.post(path, "") }
      expect kim.delete(path).status() == 204
      kim.post(path, "")
    }))

    if replies[0].status() == 200 {
      expect replies[0].json_at("is_locked") == "true"
    } else {
      expect_conflict(replies[0], "lock_lost")
    }

    expect replies[1].status() == 200
    expect_conflict(pat.post(path, ""), "lock_lost")
  })
}
