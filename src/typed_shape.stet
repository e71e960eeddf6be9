// The options --rows and --seats, which give a built-in policy's cabin its shape.
import ./built_in { Shape }
import ./refusal { Refusal }
import ./typed_count { TypedCount }

pub data TypedShape { rows: TypedCount?, seats: TypedCount? }

pub fn TypedShape.is_given(self) -> Bool { @rows is not none or @seats is not none }

pub fn TypedShape.or_default(self) -> Shape {
  Shape.or_default(@rows?.value, @seats?.value) else fail Refusal.cabin_too_large
}
