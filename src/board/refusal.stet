// Why the board turns a request down. A case's name is the error code that the client gets.
import error

pub table Refusal | status: u16 | message: Literal {
  unknown_formula | 422         | "there's no such formula"
  recipe_exists   | 409         | "that recipe already exists"
}

pub fn Refusal.to_error(self) -> error.Error { error.new(@status, "{@message}", code: "{self}") }
