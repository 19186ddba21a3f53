// Changing the shapes, and which of them are optional.
part of state

pub fn State.is_optional(self, shape: Shape) -> Bool { @optional.has(shape.name) }

fn State.optional_shapes(self) -> List<Shape> { @shapes.filter(shape => @is_optional(shape)) }
fn State.required_shapes(self) -> List<Shape> { @shapes.filter(shape => not @is_optional(shape)) }

pub data RatioTooFine { nearest: Ratio }

// Adds a shape, or replaces the one of that name. Returns whether it's new.
pub fn State.put_shape(edit self, tx: Tx, shape: Shape) -> Bool {
  claim succeeds
    == (tx.role >= director_role
      and not shape.layout.ratio.is_too_fine()
      and ((old @shapes).size < max_shapes or (old @shapes).any(other => other.name == shape.name)))
  claim if succeeds { @shapes.has(shape) }
  claim every other in old @shapes { other.name == shape.name or @shapes.has(other) }
  claim @optional == old @optional
  claim if fails { identical(self, old self) }
  claim if tx.role >= director_role and shape.layout.ratio.is_too_fine() {
    fails RatioTooFine { nearest } and nearest == shape.layout.ratio.nearest_allowed()
  }

  check_director(tx)
  ratio = shape.layout.ratio
  if ratio.is_too_fine() { fail RatioTooFine { nearest: ratio.nearest_allowed() } }

  position = @shapes.find_where(other => other.name == shape.name)
  if position is some(at) {
    @shapes[at] = shape
  } else if @shapes.size < max_shapes {
    @shapes.push(shape)
  } else {
    fail error.conflict("there can be at most {max_shapes} shapes", code: "too_many_shapes")
  }

  position is none
}

pub fn State.remove_shape(edit self, tx: Tx, name: Name) {
  claim succeeds
    == (tx.role >= director_role
      and (old self).requires_another(name)
      and (old @shapes).any(shape => shape.name == name))
  claim if succeeds { @shapes.size == (old @shapes).size - 1 }
  claim every other in old @shapes { other.name == name or @shapes.has(other) }
  claim if succeeds { @optional == (old @optional).filter(other => other != name) }

  check_director(tx)
  at = error.found(@shapes.find_where(shape => shape.name == name))
  if @shapes.size == 1 {
    fail error.conflict("the last shape can't be removed", code: "last_shape")
  }

  if not @requires_another(name) { fail last_required_shape() }
  _ = @shapes.remove(at)
  @optional.retain(other => other != name)
}

// Makes a shape optional or required, and returns it.
pub fn State.set_optional(edit self, tx: Tx, name: Name, is_optional: Bool) -> Shape {
  claim succeeds
    == (tx.role >= director_role
      and (old @shapes).any(shape => shape.name == name)
      and (not is_optional or (old self).requires_another(name)))
  claim if succeeds {
    result.name == name and @shapes.has(result) and @optional.has(name) == is_optional
  }

  claim every other: Name {
    other == name or @optional.has(other) == (old @optional).has(other)
  }

  claim identical(self, State { ..old self, optional: @optional })

  check_director(tx)
  shape = error.found(@shapes.first_where(other => other.name == name))
  if is_optional {
    if not @requires_another(name) { fail last_required_shape() }
    @optional.push_unique(name)
  } else {
    @optional.retain(other => other != name)
  }

  shape
}

// Whether a shape with some other name is required.
fn State.requires_another(self, name: Name) -> Bool {
  claim result == any other in @shapes { other.name != name and not @optional.has(other.name) }

  @shapes.any(other => other.name != name and not @is_optional(other))
}

fn last_required_shape() -> error.Error {
  error.conflict("at least one shape has to be required", code: "last_required_shape")
}
