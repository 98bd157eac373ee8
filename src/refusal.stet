// Why a request was refused. The client gets "ERR", the code's name and the detail.

pub type Code =
  | unknown    // There's no such command.
  | bad        // An argument is malformed.
  | denied     // The client hasn't signed in, or may not do this.
  | missing    // There's no such contract, clause, watch or notice.
  | taken      // A clause already has that number.
  | stale      // The edit was written for another version of the contract.
  | too_large  // It's over one of the broker's limits.

pub data Refusal { code: Code, detail: Text }

pub fn Refusal.new(code: Code, detail: Str) -> Refusal { Refusal { code, detail } }

pub fn Refusal.reply(self) -> Text { "ERR {@code.name.replace("_", "-")} {@detail}" }
