// The expression trees that callers translate their own queries or formulas into, and a search for
// the names that one leaves free.

part of shapes

pub type Expr =
  | literal(Literal)
  // A column, a cell or a variable. It's local if it's inside a `bind` of the same spelling.
  | name(Text)
  | list(List<Expr>)
  // An operator, a function or any other construct, with its arguments.
  | call(Text, List<Expr>)
  // Makes a name local to an expression. `let x = 1 in x` is a call of "let" with two arguments,
  // the 1 and a `bind` of "x".
  | bind(Text, Expr)

pub type Literal =
  | null
  | bool(Bool)
  | int(Int)
  | float(Float)
  | text(Text)
  // The name of a type of your own, such as "date" or "decimal", and a value's spelling.
  | custom(Text, Text)

// A float that's compared by its bits, so that NaN equals itself and -0.0 isn't taken for 0.0.
pub data Float { bits: u64 }

pub fn Float.value(self) -> F64 { F64.from_bits(@bits) }

pub fn null() -> Expr { :literal(:null) }

pub fn bool(value: Bool) -> Expr { :literal(:bool(value)) }

pub fn int(value: Int) -> Expr { :literal(:int(value)) }

pub fn float(value: F64) -> Expr { :literal(:float(Float { bits: value.bits() })) }

pub fn text(value: Str) -> Expr { :literal(:text(value)) }

pub fn custom(type_name: Str, spelling: Str) -> Expr { :literal(:custom(type_name, spelling)) }

pub fn name(spelling: Str) -> Expr { :name(spelling) }

pub fn list(take items: List<Expr>) -> Expr { :list(items) }

pub fn call(operator: Str, take arguments: List<Expr>) -> Expr { :call(operator, arguments) }

pub fn bind(local: Str, take body: Expr) -> Expr { :bind(local, body) }

// Lists the names that `expr` uses but doesn't bind, each once, in the order that they appear.
fn free_names(expr: Expr) -> List<Text> {
  claim every spelling: Text { result.has(spelling) == is_free(spelling, expr) }
  claim result == with_free_names([], expr, [])

  var bound = Scope(), found = Set<Text>()
  add_free_names(expr, edit bound, edit found)
  found.keys()
}

fn add_free_names(expr: Expr, edit bound: Scope, edit found: Set<Text>) {
  claim bound.names == old bound.names
  claim found.keys() == with_free_names((old found).keys(), expr, bound.names)

  match expr {
    :literal(_) => {}
    :name(spelling) => if bound.resolve(spelling) is none { found.add(spelling) }
    :list(children) | :call(_, children) => {
      for at, child in children {
        invariant found.keys()
          == with_first_free_names((old found).keys(), children, at, bound.names)

        add_free_names(child, edit bound, edit found)
      }
    }
    :bind(local, body) => {
      bound.enter(local)
      add_free_names(body, edit bound, edit found)
      bound.leave()
    }
  }
}
