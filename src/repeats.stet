// A request that repeats an idempotency key is answered before anything slow is done for it. By
// itself, the store only looks at the key in the write that ends a route.
import error
import semaphore { Semaphore }
import tasks
import server/http { Request, Response, SignedIn }
import ./state { database }

// A lock for each member's key, while some request has it. server/slots won't do, since a request
// that holds one of its slots is stopped after 10 s of replaying.
pub type KeyLocks { by_key: Map<(Text, Text), Semaphore> }

pub locked port KeysInUse = KeyLocks { handle }

pub fn KeyLocks.new() -> KeyLocks { KeyLocks { by_key: Map() } }

fn KeyLocks.handle(edit self, key: (Text, Text), message: semaphore.Request) -> semaphore.Response {
  edit lock = @by_key.get_or_insert_by(key, () => Semaphore.new(1))
  answer = lock.handle(message)
  if lock.is_idle() { _ = @by_key.swap_remove(key) }
  answer
}

// Runs `change`, unless the request's key has been used. Requests with the same key go one at a
// time, so a repeat that comes early waits for the first request, and doesn't do its work again.
pub fn unless_repeat(
  request: Request,
  by: SignedIn<Text>,
  change: fn() -> Response fails error.Error,
) -> Response {
  // It's left to the store to refuse a key that can't be read.
  sent = (request.header("idempotency-key") catch _ { "" }) else return change()
  key = (copy by.id, copy sent)
  semaphore.with_permit_from(
    message => KeysInUse.handle(key, message),
    () => { first_reply(request, by) else change() },
  ) catch tasks.CancelReason(_) {
    fail error.new(503, "the request ended while another had its key", code: "busy")
  }
}

// This fails if the key was for another request, or its reply wasn't kept.
fn first_reply(request: Request, by: SignedIn<Text>) -> Response? {
  // A write that rolls back and refuses leaves the key unused, and lets the request write again.
  response = database.write(request, by, (_, tx) => {
    tx.rollback()
    http.empty(409)
  })

  if response.is_repeat { response } else { none }
}
