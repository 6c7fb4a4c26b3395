// Writes expressions for people to read.
import ./expression { Expr }
import ./fraction { Fraction }

type Token = words(Text) | node(Expr)

pub fn formula(expression: Expr) -> Text {
  var text = "", pending: List<Token> = [:node(expression)]
  while pending.pop() is some(token) {
    match token {
      :words(words) => text.add(words)
      :node(node) => pending.append(tokens(node).reversed())
    }
  }

  text
}

// What's written before the thing that a factor multiplies.
pub fn factor_prefix(factor: Fraction) -> Text {
  if factor == Fraction(1) { "" } else if factor == Fraction(-1) { "-" } else { "{factor} " }
}

fn tokens(node: Expr) -> List<Token> {
  arguments = node.arguments()
  match node.operator() {
    :constant(number) => [:words("{number}")]
    :variable(name) => [:words(name)]
    :sum => sum_tokens(arguments)
    :times(factor) => product_tokens(factor, arguments[0])
    :maximum => call_tokens("max", arguments)
    :minimum => call_tokens("min", arguments)
    :absolute => call_tokens("abs", arguments)
  }
}

fn sum_tokens(parts: [Expr]) -> List<Token> {
  first = parts.first() else return [:words("0")]
  var out: List<Token> = [:node(first)]
  for part in parts[1..] {
    match part.operator() {
      :constant(number) if number.sign() < 0 => out.push(:words(" - {number.neg()}"))
      :times(factor) if factor.sign() < 0 => {
        out.push(:words(" - "))
        out.append(product_tokens(factor.neg(), part.arguments()[0]))
      }
      else => out.append([:words(" + "), :node(part)])
    }
  }

  out
}

fn product_tokens(factor: Fraction, argument: Expr) -> List<Token> {
  prefix = factor_prefix(factor)
  match argument.operator() {
    :variable(_) | :maximum | :minimum | :absolute => [:words(prefix), :node(argument)]
    :constant(number) if number.sign() >= 0 and factor.abs() == Fraction(1) => [
      :words("{prefix}{number}"),
    ]
    :constant(_) | :sum | :times(_) => [:words("{prefix}("), :node(argument), :words(")")]
  }
}

fn call_tokens(name: Str, arguments: [Expr]) -> List<Token> {
  var out: List<Token> = [:words("{name}(")]
  for position, argument in arguments {
    if position > 0 { out.push(:words(", ")) }
    out.push(:node(argument))
  }

  out.push(:words(")"))
  out
}
