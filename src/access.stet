// Who a client is, and which requests it may send.
import net
import server/auth_throttle
import server/config
import ./log
import ./protocol { Request, Role }
import ./refusal { Refusal }

pub type Keyring { officers: config.Tokens, trackers: config.Tokens, sighters: config.Tokens }

pub fn Keyring.from_env() -> Keyring {
  Keyring {
    officers: config.tokens_from_env("OFFICER_TOKENS"),
    trackers: config.tokens_from_env("TRACKER_TOKENS"),
    sighters: config.tokens_from_env("SIGHTER_TOKENS"),
  }
}

// A client that has signed in. Only this module can make one.
pub type Member { pub readonly role: Role, pub readonly name: Text }

pub fn Keyring.sign_in(self, socket: net.Conn, role: Role, token: Str) -> Member {
  tokens = match role {
    :officer => @officers
    :tracker => @trackers
    :sighter => @sighters
  }

  match auth_throttle.verify_token_text(socket, token, tokens) {
    :valid(name) => Member { role, name }
    :invalid => {
      log.sign_in_refused(role)
      fail Refusal.denied
    }
    :try_later => fail Refusal.try_later
  }
}

pub fn may_send(role: Role, request: Request) -> Bool {
  match request {
    :ping | :list(_) => true
    :add_class(_) | :enter(_, _, _) | :set_start(_, _) | :set_code(_, _) => role is :officer
    :move_boat(_, _) | :set_line(_) | :retime(_) | :reopen(_) => role is :officer
    :blip(_, _, _) => role is :tracker

    // An officer can let the last groups out if the tracker has died.
    :reported(_) => role is :tracker | :officer
    :next | :release | :confirm(_, _) | :reject(_) | :skip(_) => role is :sighter
  }
}
