// Who may do what. Only this module can make a Caller who is signed in.
import net
import server/auth_throttle
import server/config
import ./chain { Chain }
import ./rejection { Rejection }

pub type Role = system | auditor

pub type Tokens { systems: config.Tokens, auditors: config.Tokens }

pub fn tokens_from_env(chain: Chain) -> Tokens {
  claim if succeeds {
    came_from("SYSTEM_TOKENS", result.systems) and came_from("AUDITOR_TOKENS", result.auditors)
  }

  systems = config.tokens_from_env("SYSTEM_TOKENS")
  auditors = config.tokens_from_env("AUDITOR_TOKENS")
  if systems.names().first_where(name => not chain.has(name)) is some(name) {
    fail config.exit_error(2, "SYSTEM_TOKENS names {name}, which isn't in --chain")
  }

  if systems.overlaps(auditors) {
    fail config.exit_error(2, "a token is in both SYSTEM_TOKENS and AUDITOR_TOKENS")
  }

  Tokens { systems, auditors }
}

spec fn came_from(variable: Str, tokens: config.Tokens) -> Bool {
  any config.tokens_from_env(name) returned read { name == variable and identical(read, tokens) }
}

// Whether a token has been checked against the systems' tokens, and found to be this system's.
pub spec fn Tokens.has_seen_system(self, system: Str) -> Bool {
  any auth_throttle.verify_token_text(_, _, among) returned :valid(name) {
    identical(among, @systems) and name == system
  }
}

// Whether a token has been checked against the auditors' tokens, and found to be one of them.
pub spec fn Tokens.has_seen_auditor(self) -> Bool {
  any auth_throttle.verify_token_text(_, _, among) returned :valid(_) {
    identical(among, @auditors)
  }
}

pub type Caller { role: Role?, name: Text }

pub spec fn Caller.is_system(self, system: Str) -> Bool { @role == :system and @name == system }

pub spec fn Caller.is_auditor(self) -> Bool { @role == :auditor }

pub fn stranger() -> Caller {
  claim not result.is_auditor() and every system: Text { not result.is_system(system) }

  Caller { role: none, name: "" }
}

pub fn Tokens.sign_in(self, socket: net.Conn, role: Role, token: Str) -> Caller {
  // The caller is whoever owns the token that they gave, in the role that they asked for.
  claim before auth_throttle.verify_token_text(_, given, _) { given == token }
  claim succeeds == auth_throttle.verify_token_text returned :valid(_)
  claim if succeeds {
    match role {
      :system => result.is_system(result.name) and @has_seen_system(result.name)
      :auditor => result.is_auditor() and @has_seen_auditor()
    }
  }

  outcome = match role {
    :system => auth_throttle.verify_token_text(socket, token, @systems)
    :auditor => auth_throttle.verify_token_text(socket, token, @auditors)
  }

  match outcome {
    :valid(name) => Caller { role, name }
    :invalid => fail Rejection.denied
    :try_later => fail Rejection.busy
  }
}

pub fn Caller.may_send_for(self, system: Str) -> Bool {
  claim result == @is_system(system)

  @role is some(:system) and @name == system
}

pub fn Caller.may_read(self) -> Bool {
  claim result == @is_auditor()

  @role is some(:auditor)
}

pub fn Caller.is_signed_in(self) -> Bool { @role is not none }

// A system that saw a neighbor's counts and hash totals could tell in which hours the two agree.
pub fn Caller.may_see_filings_of(self, system: Str) -> Bool {
  claim result == (@is_auditor() or @is_system(system))

  @may_read() or @may_send_for(system)
}
