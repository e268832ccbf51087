// Holds one request up, so that another can overtake it.
import tasks
import server/db
import server/scenarios { wait }
import server/test_db
import ./replies { all_records }
import ./requests { admin }

// `what_every_write_needs` holds up each of `every_write`, if it's sent with an idempotency key.
pub type Locked = method(Int) | asset(Int) | what_every_write_needs

// Sends a request after 100 ms, while another transaction keeps something locked for 500 ms.
pub fn held_up(locked: Locked, send: concurrent fn() -> Int) -> Int {
  tasks.all(
    () => {
      wait(100ms)
      send()
    },
    () => with db.Pool = db.new_pool(), db.Db = test_db.of_scene() {
      db.transaction_no_retry(tx => {
        match locked {
          :method(id) => _ = tx.one<Int>("select id from method where id = {id} for update")
          :asset(id) => _ = tx.one<Int>("select id from asset where id = {id} for update")
          :what_every_write_needs => {
            tx.execute("lock table client, asset, method, acted_once in share mode")
            _ = tx.one<Int>("select id from staff where id = 2 for update")
          }
        }

        wait(500ms)
      })
    },
  ).0
}

// Holds up a removal between its check and its delete, by locking the method's row for a while.
pub fn remove_slowly(method: Int) -> Int {
  held_up(:method(method), () => admin().delete("/methods/{method}").status())
}

// Makes a second change while a first is being held up, and returns the first's status. Whichever
// is saved first, nothing may change once the second has been answered.
pub fn overtake(slow: concurrent fn() -> Int, quick: concurrent fn()) -> Int {
  (status, when_answered) = tasks.all(slow, () => {
    wait(200ms)
    quick()
    all_records()
  })

  expect all_records() == when_answered
  status
}
