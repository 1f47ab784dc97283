// Who may do what. Only this module can make a Caller who is signed in.
import net
import server/auth_throttle
import server/config
import ./chain { Chain }
import ./rejection { Rejection }

pub type Role = system | auditor

pub type Tokens { systems: config.Tokens, auditors: config.Tokens }

pub fn tokens_from_env(chain: Chain) -> Tokens {
  systems = config.tokens_from_env("SYSTEM_TOKENS")
  auditors = config.tokens_from_env("AUDITOR_TOKENS")
  if systems.names().first_where(name => not chain.has(name)) is some(name) {
    fail config.exit_error(2, "SYSTEM_TOKENS names {name}, which isn't in --chain")
  }

  if systems.overlaps(auditors) {
    fail config.exit_error(2, "a token is in both SYSTEM_TOKENS and AUDITOR_TOKENS")
  }

  Tokens { systems, auditors }
}

pub type Caller { role: Role?, name: Text }

pub fn stranger() -> Caller { Caller { role: none, name: "" } }

pub fn Tokens.sign_in(self, socket: net.Conn, role: Role, token: Str) -> Caller {
  outcome = match role {
    :system => auth_throttle.verify_token_text(socket, token, @systems)
    :auditor => auth_throttle.verify_token_text(socket, token, @auditors)
  }

  match outcome {
    :valid(name) => Caller { role, name }
    :invalid => fail Rejection.denied
    :try_later => fail Rejection.busy
  }
}

pub fn Caller.may_send_for(self, system: Str) -> Bool { @role is some(:system) and @name == system }

pub fn Caller.may_read(self) -> Bool { @role is some(:auditor) }
