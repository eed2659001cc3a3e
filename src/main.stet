// A service that splits, combines and cancels unshipped orders. Any number of copies can share the
// database. NOTES.md lists what must always hold.

import cores
import keys
import settings
import system
import server/config
import server/db { Db, Tx }
import server/http
import ./access { Role }
import ./accounts
import ./cancelled_units
import ./cancelling
import ./database
import ./history
import ./lines
import ./moves
import ./orders
import ./picking
import ./purchases
import ./refunds
import ./requests { NoBody }
import ./shipping
import ./tracking

// In any route, a line only leaves an open order that the same transaction has read it from. It
// goes to an open order that agrees with that one, or else to one that's just been opened beside
// it.
claim before lines.move(_, _, departure, order_id, _) inside db.change {
  any orders.find(_, _, _) returned from {
    from.status == :open
      and departure.line.picker_id is none
      and (any lines.in_order(_, _, id) returned held {
        id == from.id and held.has(departure.line)
      })
      and ((any orders.find(_, _, _) returned to {
        to.id == order_id and to.status == :open and orders.may_combine(from, to)
      })
        or (any orders.open_beside(_, _, beside, _) returned to {
          beside == from and to.id == order_id
        }))
  }
}

// Units that join another line end up in that line's order, whichever order was named. So it has to
// be an unlocked line of the same item, read from the order where they belong.
claim before lines.move(_, _, departure, order_id, twin) inside db.change {
  if twin is some(joined) {
    lines.is_unlocked_twin(joined, departure.line)
      and any lines.in_order(_, _, id) returned there { id == order_id and there.has(joined) }
  }
}

claim before lines.unlock(_, _, line, twin) inside db.change {
  if twin is some(joining) {
    lines.is_unlocked_twin(joining, line) and any lines.in_order(_, _, id) returned held {
      held.has(joining) and any lines.find(_, _, order_id, _) returned found {
        order_id == id and found == some(line)
      }
    }
  }
}

// In any route, units are only cancelled from a line that the same transaction has read, unlocked,
// from an open order.
claim before lines.remove(_, _, departure) inside db.change {
  any orders.find(_, _, _) returned from {
    from.status == :open
      and departure.line.picker_id is none
      and any lines.in_order(_, _, id) returned held { id == from.id and held.has(departure.line) }
  }
}

// In any route, an order only ships if each line that the same transaction read from it is locked,
// or has been moved whole.
claim before orders.close(_, _, order, status) inside db.change {
  if status == :shipped {
    any lines.in_order(_, _, id) returned held {
      id == order.id and every line in held {
        line.picker_id is not none or any lines.move(_, _, moved, _, _) returned _ {
          moved.line == line and moved.taken.quantity == line.portion.quantity
        }
      }
    }
  }
}

// In any route, the lines of an order or a purchase are only listed for someone who may see it.
claim before lines.of_purchase(_, viewer, id) inside db.snapshot, db.change {
  any tracking.find(_, _, _) returned found { found.id == id and viewer.may_see(found.customer) }
}

claim before lines.in_order(_, viewer, id) inside db.snapshot, db.change {
  any orders.find(_, _, _) returned found { found.id == id and viewer.may_see(found.customer) }
}

// The same goes for what's been cancelled of a purchase.
claim before cancelled_units.of_purchase(_, viewer, id) inside db.snapshot, db.change {
  any tracking.find(_, _, _) returned found { found.id == id and viewer.may_see(found.customer) }
}

// In any route, goods only change once the request has been found to have no query. To lock, unlock
// or ship them, it also has to have a body that asks for nothing.
claim before lines.move inside db.change { has_no_query() }
claim before lines.remove inside db.change { has_no_query() }
claim before lines.lock inside db.change { has_no_query() and has_no_body() }
claim before lines.unlock inside db.change { has_no_query() and has_no_body() }

claim before orders.close(_, _, _, status) inside db.change {
  has_no_query() and (status != :shipped or has_no_body())
}

spec fn has_no_query() -> Bool {
  any requests.check_query(_, taken) returned _ { taken.is_empty() }
}

spec fn has_no_body() -> Bool { NoBody.read returned _ }

// Only these functions write to the database, and only `lines.move` gives goods another order.
claim never uses Db.write except [
  accounts.add_account,
  accounts.replace_token,
  cancelled_units.begin,
  cancelled_units.record,
  history.add,
  lines.lock,
  lines.move,
  lines.remove,
  lines.unlock,
  orders.close,
  orders.open,
  purchases.record,
  refunds.add,
  refunds.mark_paid,
]

fn add_routes(edit router: http.Router<Text>) {
  accounts.add_routes(edit router)
  purchases.add_routes(edit router)
  orders.add_routes(edit router)
  tracking.add_routes(edit router)
  moves.add_routes(edit router)
  cancelling.add_routes(edit router)
  refunds.add_routes(edit router)
  picking.add_routes(edit router)
  shipping.add_routes(edit router)
  router.health("/healthz", () => true)
}

// HOSTS lists the names that the server answers to, and DATABASE_URL names the database.
pub fn main() {
  system.private_file_modes()  // so that this machine's other users can't read what it saves
  host = settings.host("HOST") else "127.0.0.1"
  port = settings.port("PORT") else 8080
  admin_token = Keys.get("ADMIN_TOKEN") else fail config.invalid("ADMIN_TOKEN", "it isn't set")
  if not keys.has_min_size(admin_token, 16) {
    fail config.invalid("ADMIN_TOKEN", "it's under 16 bytes, so it could be guessed")
  }

  // The largest reply is about 200 MB (slow/heaviest.py), which takes a while to write.
  http_config = http.Config {
    max_body: 1 << 20,
    memory: 1 << 30,
    cpu: 2s,
    staff_role: Int(Role.admin),
  }

  // Check the settings first, since a migration can't be undone.
  http_config.validate(host)

  // Transactions behave as if they ran one at a time, across all copies of the server. So what a
  // handler has checked is still true when it commits.
  var opened = db.open_from_settings(db.all_serializable())
  opened.migrate<database.Migrations>()

  // Up to four cores serve requests. They share what's created above, and the database's
  // connections. Each has its own copy of anything that's created inside this call.
  cores.each(config.core_count(port), _ => {
    with Db = opened {
      http.serve(
        host,
        port,
        http_config,
        request => access.sign_in(request, admin_token),
        http.json_errors,
        add_routes,
      )
    }
  })
}
