// Who may connect, and what each of them may do.
import net
import settings
import server/auth_throttle
import server/config
import ./protocol { Command }

pub type Role = producer | consumer | operator

// Only `sign_in` makes one.
pub type Caller { pub readonly name: Text, pub readonly role: Role }

pub type Accounts { producers: config.Tokens, consumers: config.Tokens, operators: config.Tokens }

pub fn accounts_from_env() -> Accounts {
  producers = config.tokens_from_env("PRODUCERS")
  consumers = config.tokens_from_env("CONSUMERS")
  operators = config.tokens_from_env("OPERATORS")
  if consumers.overlaps(producers) {
    fail settings.invalid("CONSUMERS", "it shares a token with PRODUCERS")
  }

  if operators.overlaps(producers) or operators.overlaps(consumers) {
    fail settings.invalid("OPERATORS", "it shares a token with PRODUCERS or CONSUMERS")
  }

  Accounts { producers, consumers, operators }
}

pub fn Accounts.sign_in(self, socket: net.Conn, token: Str) -> Caller? {
  for role in Role.all {
    tokens = match role {
      :producer => @producers
      :consumer => @consumers
      :operator => @operators
    }

    if auth_throttle.verify_token_text(socket, token, tokens) is :valid(name) {
      return Caller { name, role }
    }
  }

  none
}

pub fn Caller.may_run(self, command: Command) -> Bool {
  match command {
    :append(_, _) => @role is :producer
    :read(_, _, _) | :notices(_) | :confirm(_) => @role is :consumer
    :sent(_) | :erase(_) | :status(_) | :report(_) | :hold(_, _) | :release(_) | :holds(_) =>
      @role is :operator
  }
}
