// Who a client is, and what they may do.
import net
import settings
import server/auth_throttle
import server/config
import ./refusal { Refusal }

pub type People { tokens: config.Tokens, negotiators: List<Text> }

// Reads TOKENS, which has a `name:token` for each person, and NEGOTIATORS, which names those who
// may edit.
pub fn people_from_env() -> People {
  tokens = config.tokens_from_env("TOKENS")
  negotiators = settings.list("NEGOTIATORS")
    else fail settings.invalid("NEGOTIATORS", "has to name those who may edit")
  if not negotiators.all(name => tokens.has(name)) {
    fail settings.invalid("NEGOTIATORS", "names someone who isn't in TOKENS")
  }

  People { tokens, negotiators }
}

// Someone who has signed in.
pub type User { pub readonly name: Text, is_negotiator: Bool }

pub fn People.sign_in(self, socket: net.Conn, token: Str) -> User fails Refusal {
  match auth_throttle.verify_token_text(socket, token, @tokens) {
    :valid(name) => User { name, is_negotiator: @negotiators.has(name) }
    :invalid => fail Refusal(:denied, "that token isn't known")
    :try_later => fail Refusal(:denied, "there have been too many wrong tokens, so try later")
  }
}

// Publishing takes one of these, which only `as_negotiator` makes.
pub check Negotiator { pub name: Text }

pub fn User.as_negotiator(self) -> Negotiator fails Refusal {
  claim succeeds == @is_negotiator

  if not @is_negotiator { fail Refusal(:denied, "only a negotiator may edit") }
  Negotiator { name: @name }
}
