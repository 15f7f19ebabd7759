// Keeps track of the binds around a node, as a walk goes down a tree and back up.

// A position in a scope, which lists the names of the binds around a node, outermost first.
pub type Level = Size

// A name is looked up in a Map, so that a long chain of binds doesn't slow down every use of one.
pub type Scope {
  pub readonly names: List<Text>,
  innermost: Map<Text, Level>,
  hidden: List<Level?>,  // For each bind, the one that its name refers to just outside it.
}
  claim every spelling: Text { refers_to(spelling, @innermost.get(spelling), @names) }
  claim @hidden.size == @names.size
    and every level, local in @names { refers_to(local, @hidden[level], @names[..level]) }

pub fn Scope.new() -> Scope {
  claim result.names == []

  Scope { names: [], innermost: Map(), hidden: [] }
}

pub fn Scope.enter(edit self, local: Str) {
  claim @names == old @names + [local]

  @hidden.push(@innermost.put(local, @names.size))
  @names.push(local)
}

pub fn Scope.leave(edit self) {
  proved require @names.size > 0
  claim @names == (old @names)[..old @names.size - 1]

  level = @names.size - 1
  local = @names.remove(level)
  if @hidden.remove(level) is some(outer) {
    @innermost[local] = outer
  } else {
    @innermost.swap_remove(local)
  }
}

// Finds the bind that a name refers to, which is the innermost one of its spelling.
pub fn Scope.resolve(self, spelling: Str) -> Level? {
  claim refers_to(spelling, result, @names)

  @innermost.get(spelling)
}

// Whether `level` is the innermost bind of this spelling, or is none if there's no such bind.
pub spec fn refers_to(spelling: Str, level: Level?, scope: [Text]) -> Bool {
  if level is some(at) {
    at < scope.size
      and scope[at] == spelling
      and every inner in at + 1..scope.size { scope[inner] != spelling }
  } else {
    every local in scope { local != spelling }
  }
}
