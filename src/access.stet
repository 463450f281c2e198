// Who may connect, and what each of them may do.
import net
import settings
import server/auth
import server/auth_throttle
import server/config
import server/credentials
import ./names { Consumer }
import ./protocol { Command }

pub type Role = producer | consumer | operator

// Only `sign_in` makes one.
pub type Caller { pub readonly name: Text, pub readonly role: Role }

pub type Accounts { producers: config.Tokens, consumers: config.Tokens, operators: config.Tokens }

pub fn accounts_from_env() -> Accounts {
  producers = config.tokens_from_env("PRODUCERS")
  consumers = config.tokens_from_env("CONSUMERS")
  operators = config.tokens_from_env("OPERATORS")
  if consumers.overlaps(producers) {
    fail settings.invalid("CONSUMERS", "it shares a token with PRODUCERS")
  }

  if operators.overlaps(producers) or operators.overlaps(consumers) {
    fail settings.invalid("OPERATORS", "it shares a token with PRODUCERS or CONSUMERS")
  }

  Accounts { producers, consumers, operators }
}

pub fn Accounts.consumer_names(self) -> List<Consumer> { @consumers.names() }

// All the roles share one attempt, so that a right token never counts as a wrong guess.
pub fn Accounts.sign_in(self, socket: net.Conn, token: Str) -> Caller? {
  source = auth_throttle.from_conn(socket).unless_long_token_text(token)
  outcome = auth_throttle.attempt(source, () => @owner_of(token))
  if outcome is :valid(caller) { caller } else { none }
}

fn Accounts.owner_of(self, token: Str) -> Caller? {
  for role in Role.all {
    tokens = match role {
      :producer => @producers
      :consumer => @consumers
      :operator => @operators
    }

    if auth.by_token(credentials.any_from_text(token), tokens) is :known(owner) {
      return Caller { name: owner.caller_id, role }
    }
  }

  none
}

pub fn Caller.may_run(self, command: Command) -> Bool {
  match command {
    :append(_, _) => @role is :producer
    :read(_, _, _) | :find(_, _, _) | :notices(_) | :confirm(_) => @role is :consumer
    :sent(_) | :erase(_) | :status(_) | :report(_) | :hold(_, _) | :release(_) | :holds(_) =>
      @role is :operator
    :grant(_, _) | :grants | :trace(_, _) => @role is :operator
  }
}
