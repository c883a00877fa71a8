// Signing in, what strangers can do, and the requests that are refused before they reach the race.
import server/scenarios { checkpoint, close, wait, write_bytes }
import ../helpers { reconnect, send, set_line, short_blip, sign_in, token, with_blips, with_server }
import ../protocol { Role }

with scenarios

test "nothing runs before a sign-in with a token of that role" {
  with_server(() => {
    (hello, refusal) = each(
      ("ENTER GBR1 1", "ERR unknown\n"),
      ("HELLO officer guess", "ERR denied\n"),
      ("HELLO officer {token("ann")}", "ERR denied\n"),
    )
    reply = write_bytes("stranger", "{hello}\nPING\n", 1s)
    expect reply.bytes() == refusal
    expect reply.is_closed()
  })
}

test "a stranger learns nothing from a refusal, and no token is sent back or logged" {
  with_blips([1000], () => {
    since = checkpoint()
    secret = token("ann")
    guesses = ["guess", secret, "{token("officer")}0", token("officer")[..20]]
    for i, guess in guesses {
      expect send("stranger {i}", "HELLO officer {guess}\nBLIPS") == "ERR denied"
    }

    expect send("no role", "HELLO {secret} sighter") == "ERR bad"
    expect send("no hello", secret) == "ERR unknown"
    expect send("officer", "ENTER {secret} 1") == "ERR bad"
    reconnect(["ann"])
    expect since.was_logged("sign-in refused")
    expect not since.was_logged("token-of")
  })
}

test "a flood of wrong tokens is logged at most ten times a minute, and locks nobody out" {
  with_server(() => {
    for _ in 0..2 {
      wait(1m)
      since = checkpoint()
      for _ in 0..50 {
        expect send("stranger", "HELLO officer guess") == "ERR denied"
        close("stranger")
      }

      expect since.log_lines() == List.filled(10, `warn: sign-in refused role="officer"`)
      reconnect(["officer"])
    }
  })
}

// What a client with no token might send first.
type Opening = guess(Role, u64) | line(List<u8>) | unfinished(List<u8>) | too_long | browser
type Openings = List<Opening> where 1 <= it.size <= 4

fn Opening.bytes(self) -> List<u8> {
  match self {
    :guess(role, number) => concat(["HELLO {role.name} {number}\n"])
    :line(bytes) => concat([bytes, "\n"])
    :unfinished(bytes) => bytes
    :too_long => List.filled(2000, u8('x'))
    :browser => concat(["GET / HTTP/1.1\r\n\r\n"])
  }
}

test "whatever strangers send, they add at most ten lines a minute to the log" (
  openings: Openings,
) {
  with_server(() => {
    // Two lines are written only once: the listener's about the first browser that it turns away,
    // and the store's about being new, a second after it opens.
    _ = write_bytes("first browser", Opening.browser.bytes(), 200ms)
    wait(2s)

    since = checkpoint()
    for i in 0..24 {
      _ = write_bytes("stranger", openings[i % openings.size].bytes(), 200ms)
      close("stranger")
    }

    expect since.log_lines().size <= 10
  })
}

test "a role can't send another's commands" {
  with_server(() => {
    sign_in(["ann"])
    officers = [
      "CLASS X",
      "ENTER GBR1 1",
      "MOVE GBR1 X",
      "START 0",
      "START 0 X",
      "CODE A DSQ",
      set_line,
      "RETIME 1",
      "REOPEN 1",
    ]
    sighters = ["NEXT", "RELEASE", "CONFIRM 1 GBR1", "REJECT 1", "SKIP 1"]
    for request in officers {
      for member in ["tracker", "ann"] { expect send(member, request) == "ERR forbidden" }
    }

    for request in sighters {
      for member in ["tracker", "officer"] { expect send(member, request) == "ERR forbidden" }
    }

    for member in ["officer", "ann"] { expect send(member, short_blip(1, 500)) == "ERR forbidden" }
    expect send("ann", "REPORTED 5") == "ERR forbidden"
    expect send("ann", "PING") == "OK"
  })
}

test "a bad argument is refused, and a line that isn't a command closes the connection" {
  with_server(() => {
    expect send("officer", "ENTER GBR1 0") == "ERR bad"
    expect send("officer", "ENTER GBR1 1.025") == "OK"

    reply = write_bytes("officer", "HOIST\nENTER GBR2 1\n", 1s)
    expect reply.bytes() == "ERR unknown\n"
    expect reply.is_closed()
  })
}

test "a request may have 1,024 bytes, and no more" {
  with_server(() => {
    expect send("officer", "PING".pad_end(1024)) == "OK"
    reply = write_bytes("officer", "{"PING".pad_end(1025)}\n", 1s)
    expect reply.bytes() == "BYE too_long\n"
    expect reply.is_closed()
  })
}
