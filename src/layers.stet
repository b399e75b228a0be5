// A board's layers, and the ones that a piece of copper is on.
import ./lines { Problem }
import ./names { Name, Spellings, are_different_texts, read_name }

pub const max_layers = 64

// Layers are counted from the top, which is 0.
pub type Layer = Int where 0 <= it < max_layers

// The names of a board's layers, top first. With none, the board is one plane, which is layer 0.
pub type Stack = List<Name> where it.size <= max_layers

pub fn bottom_of(stack: Stack) -> Layer { max(stack.size - 1, 0) }

pub fn layers_of(stack: Stack) -> List<Layer> {
  claim result.size == max(stack.size, 1) and every at, layer in result { layer == at }

  List.filled_by(bottom_of(stack) + 1, layer => layer)
}

pub spec fn are_named(stack: Stack, names: [Str]) -> Bool {
  stack.size == names.size and every at, name in names { stack[at] == name }
}

// Reads the names on a `layers` line.
pub fn read_stack(names: [Str]) -> Stack {
  claim if succeeds { are_named(result, names) and are_different_texts(result) }

  if not (1 <= names.size <= max_layers) {
    fail Problem { message: "expected the names of 1 to {max_layers} layers" }
  }

  var spellings = Spellings.new()
  for index, name in names {
    invariant every at in 0..index { spellings.has(names[at]) }

    if names[..index].has(name) { fail Problem { message: "there is already a layer {name}" } }
    spellings.check("layer", name)
    spellings.add(name)
  }

  names.map(name => read_name(name))
}

// Two layers, and all those between them.
pub data Span { top: Layer, bottom: Layer } where top <= bottom

pub fn Span.has(self, layer: Int) -> Bool { @top <= layer <= @bottom }

// A probe can only touch the top and the bottom of the board.
pub fn Span.can_be_probed(self, stack: Stack) -> Bool { @top == 0 or @bottom == bottom_of(stack) }

// Reads the ending of a line of copper, which is `on LAYER`, `on LAYER to LAYER` or nothing.
pub fn read_span(stack: Stack, ending: [Str]) -> Span {
  claim if succeeds { result.bottom <= bottom_of(stack) }
  claim if succeeds {
    match ending {
      [] => result.top == 0 and result.bottom == bottom_of(stack)
      ["on", name] => result.top == result.bottom and stack[result.top] == name
      ["on", first, "to", second] => (stack[result.top] == first and stack[result.bottom] == second)
        or (stack[result.top] == second and stack[result.bottom] == first)
      else => false
    }
  }

  (first, second) = match ending {
    [] => return Span { top: 0, bottom: bottom_of(stack) }
    ["on", name] => (name, name)
    ["on", from, "to", to] => (from, to)
    else => fail Problem { message: "expected the line to end with on LAYER or on LAYER to LAYER" }
  }

  (a, b) = (find_layer(stack, first), find_layer(stack, second))
  Span { top: min(a, b), bottom: max(a, b) }
}

fn find_layer(stack: Stack, name: Str) -> Layer {
  if stack.is_empty() {
    fail Problem { message: "on needs a layers line before any copper" }
  }

  stack.find_where(layer => layer == name)
    else fail Problem { message: "the board has no layer {name}" }
}
