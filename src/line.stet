// Reads the words, numbers and expressions on one line of a script.
import scan
import ./expression { Expression, Operator, Variable }

// Expressions are read and evaluated by recursion, so this keeps them within the stack.
const max_operands = 500

const digits = ascii_set("0123456789")
const name_bytes = ascii_set_where(c => c is 'a'..='z' | 'A'..='Z' | '0'..='9' | '_')

pub data ScriptError { line: Int, message: Text }

// What a declared name stands for.
pub type Meaning = variable(Variable) | lock(u32) | event(u32) | thread

pub type Names = Map<Text, Meaning>

pub type Line { pub readonly number: Int, input: scan.Scanner, operands: Int = 0 }

pub fn Line.new(number: Int, code: Str) -> Line { Line { number, input: scan.new(code) } }

pub fn Line.error(self, message: Str) -> ScriptError { ScriptError { line: @number, message } }

// Reads a keyword or a symbol if it comes next, and returns whether it did.
pub fn Line.eat(edit self, token: Str) -> Bool {
  if token[0].is_letter() { @input.eat_keyword(token, name_bytes) } else { @input.eat_token(token) }
}

pub fn Line.need(edit self, token: Str) {
  if not @eat(token) { fail @error("expected `{token}`") }
}

pub fn Line.need_end(edit self) {
  if @input.skip_to_token() is not none { fail @error("unexpected `{@input.rest}`") }
}

pub fn Line.name(edit self) -> Text {
  name: Text = @input.eat_word(name_bytes)
  if name.is_empty() or name[0].is_digit() { fail @error("expected a name") }
  name
}

pub fn Line.integer(edit self) -> Int {
  sign = if @eat("-") { "-" } else { "" }
  written = "{sign}{@input.eat_word(digits)}"
  if written == sign { fail @error("expected a number") }
  written.to_int() else fail @error("{written} doesn't fit in 64 bits")
}

pub fn Line.variable(edit self, names: Names) -> Variable {
  name = @name()
  some(:variable(variable)) =
    names.get(name) else fail @error("`{name}` isn't a declared counter or local")
  variable
}

pub fn Line.lock(edit self, names: Names) -> u32 {
  name = @name()
  some(:lock(lock)) = names.get(name) else fail @error("`{name}` isn't a declared lock")
  lock
}

pub fn Line.event(edit self, names: Names) -> u32 {
  name = @name()
  some(:event(event)) = names.get(name) else fail @error("`{name}` isn't a declared event")
  event
}

const comparison = 3

table precedence(operator: Operator) -> Int {
  :either                            => 1
  :both                              => 2
  :equal or :unequal or :at_most or :at_least or :less or :greater => comparison
  :add or :subtract                  => 4
  :multiply or :divide or :remainder => 5
}

// Reads an expression, up to the first operator whose precedence is below `lowest`.
pub fn Line.expression(edit self, names: Names, lowest: Int = 1) -> Expression {
  var left = @operand(names), has_compared = false
  while @operator(lowest) is some(operator) {
    if precedence(operator) == comparison {
      if has_compared { fail @error("join two comparisons with `and`") }
      has_compared = true
    }

    left = :binary(operator, left, @expression(names, precedence(operator) + 1))
  }

  left
}

fn Line.operator(edit self, lowest: Int) -> Operator? {
  // The table has `<=` before `<`, so the longer symbol wins.
  for operator in Operator.all {
    if precedence(operator) >= lowest and @eat(operator.symbol) { return operator }
  }

  none
}

fn Line.operand(edit self, names: Names) -> Expression {
  @operands += 1
  if @operands > max_operands {
    fail @error("an expression can have at most {max_operands} parts")
  }

  if @is_at_integer() { return :number(@integer()) }
  if @eat("-") { return :binary(:subtract, :number(0), @operand(names)) }
  if @eat("not") {
    return :binary(:equal, @expression(names, comparison), :number(0))
  }

  if not @eat("(") { return :variable(@variable(names)) }

  inner = @expression(names)
  @need(")")
  inner
}

fn Line.is_at_integer(self) -> Bool {
  @input.rest.trim_start().trim_prefix("-").get(0) is some(first) and first.is_digit()
}
