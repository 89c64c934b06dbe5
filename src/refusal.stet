// Why a request was refused. The client gets "ERR", the code's name and the advice.

pub type Code =
  | unknown   // There's no such command.
  | bad       // An argument is missing, malformed or out of range.
  | missing   // There's no such kit or village.
  | conflict  // Two different readings have the same time.
  | full      // There's no room for more.

pub data Refusal { code: Code, advice: Text }

pub fn refuse(code: Code, take advice: Text) -> Refusal { Refusal { code, advice } }

pub fn Refusal.line(self) -> Text { "ERR {@code.name} {@advice}" }
