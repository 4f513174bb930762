// Requests that come again under a retry key, which is their `idempotency-key` header.
import error
import server/http { Request, Response, SignedIn }
import ./state { database }

// Refuses a request for what its body says, unless it repeats one that was accepted. That can
// happen for a day after an upgrade, since an earlier release may have accepted what this one
// refuses.
//
// The store looks a key up as a write begins, and answers a repeat without running the write's
// function. So this makes a write whose function only fails: a repeat gets its first reply, and any
// other request saves nothing and uses up no key.
pub fn refuse_unless_repeat(
  request: Request,
  caller: SignedIn<Text>,
  refusal: error.Error,
) -> Response {
  database.write(request, caller, (_, _) => fail refusal) catch e {
    // This is the store's answer to a repeat whose first reply wasn't kept, so the client has to
    // hear it. Its other complaints, such as `key_reused` and `too_many`, come second to a bad
    // body.
    fail if e.client_code() == "already_done" { e } else { refusal }
  }
}
