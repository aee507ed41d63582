// All teams share the database's connections, and a request holds one while its statement runs or
// waits for a lock. So each account or key runs a few requests at a time, and its others queue.
import error
import server/http
import server/slots

const max_running = 4

// The wait comes before a route's own options apply, so `Config.time_limit` has to allow for it.
pub const max_wait = 120s

// A request in the queue has one of the server's slots. `Config.calls_per_tenant` doesn't count it.
const open_requests = slots.Limit { name: "open requests", max_per_key: 100 }

pub data TakeTurns {}

pub TakeTurns is http.Order<Text> {
  fn answer(self, edit arrived: http.Arrived<Text>, steps: http.OrderSteps<Text>) -> http.Response {
    arrived.require_path()
    route = arrived.require_route()
    caller = arrived.caller() else return arrived.run(steps, route)
    slots.try_run(open_requests, caller, () => {
      slots.run_when_free(caller, () => max_running, max_wait, () => arrived.run(steps, route))
        else fail too_busy()
    }) else fail too_busy()
  }
}

fn too_busy() -> error.Error {
  error.new(429, "you have too many requests open", code: "busy")
}
