// Copies the tokens of a model that come after DATA. This is the plain way, which stretches.stet
// falls back on, and which its fast way is tested against.

import ./model { Model }
import ./numbering { Highest, Number, Renumbering }
import ./problems { Problem }
import ./schema { Schema }
import ./spelling
import ./transforms { Transform }

// What a section has to know of some consecutive entities that were copied without it. The numbers
// are the model's own. `highest` is the highest that the entities define or refer to.
pub data Tally { count: Size, first: Number, last: Number, highest: Number }

pub type DataSection {
  pub readonly transform: Transform,
  pub readonly renumbering: Renumbering,
  first_defined: Number? = none,
  pub readonly entities: Size = 0,
  has_ended: Bool = false,
  drops_blanks: Bool = true,  // Whatever is left out takes the blanks after it along.
}
  claim every method { @is_like(old self) }

// Whether the two make the same changes to any entity.
pub spec fn DataSection.is_like(self, other: DataSection) -> Bool {
  @transform == other.transform and @renumbering.is_like(other.renumbering)
}

pub fn DataSection.new(take transform: Transform, take renumbering: Renumbering) -> DataSection {
  DataSection { transform, renumbering }
}

// Returns a section that copies some of the same model's entities, from anywhere after its first.
pub fn DataSection.for_stretch(self) -> DataSection {
  DataSection { transform: @transform, renumbering: @renumbering, drops_blanks: false }
}

// Returns the last number that it gave out. Call this once END has been read.
pub fn DataSection.last_number(self) -> Highest {
  claim result == @renumbering.last_given,
    @renumbering.highest_reference <= @renumbering.last_defined

  if not @has_ended { panic("a finished model has had its END") }
  @renumbering.finish() catch _ { panic("END was accepted, and no reference follows it") }
}

pub fn DataSection.tally(self) -> Tally? {
  first = try @first_defined
  last = @renumbering.last_defined
  Tally { count: @entities, first, last, highest: max(last, @renumbering.highest_reference) }
}

// Whether these entities may come next, with the blanks before them.
pub fn DataSection.can_skip(self, tally: Tally) -> Bool {
  not @drops_blanks and tally.first > @renumbering.last_defined
}

// Carries on as if this section had copied the entities itself.
pub fn DataSection.skip(edit self, tally: Tally) {
  require @can_skip(tally)

  // A number that's used again, or a reference past the model's end, will still be noticed.
  claim @renumbering.last_defined == tally.last, @renumbering.highest_reference >= tally.highest

  {
    _ = @renumbering.define(tally.last)
    _ = @renumbering.refer(tally.highest)
  } catch Problem(_) {
    panic("these numbers have been shifted once already")
  }

  @first_defined = @first_defined else tally.first
  @entities += tally.count
}

// Copies as much as the model has been fed.
pub fn DataSection.copy_from(edit self, edit model: Model, schema: Schema, edit out: List<u8>) {
  while model.has_tokens() { @copy_one_walk(edit model, schema, edit out) }
}

// The bytes between two changes are copied in one piece.
fn DataSection.copy_one_walk(edit self, edit model: Model, schema: Schema, edit out: List<u8>) {
  // Asking this for each length would cost a model that's in the output's unit 4% more time.
  keeps_lengths = @transform.keeps_spelling(axis: none)
  var copied = model.position()
  model.walk(schema, (meaning, bytes, start, end, _) => {
    match meaning {
      :string | :verbatim | :number | :unset | :entity_end => {}
      :comment => @drops_blanks = false
      :blank => if @drops_blanks { copied = end }  // All before it is copied or dropped.
      :definition(number) => {
        out.extend(bytes[copied..start])
        spelling.add_reference(@renumbering.define(number), edit out)
        copied = end
        @first_defined = @first_defined else number
        @entities += 1
        @drops_blanks = false
      }
      :reference(number) => {
        out.extend(bytes[copied..start])
        spelling.add_reference(@renumbering.refer(number), edit out)
        copied = end
      }
      :length if keeps_lengths => {}
      :length | :coordinate(_) => if not @transform.keeps_spelling(meaning.axis()) {
        out.extend(bytes[copied..start])
        spelling.add_length(bytes[start..end], meaning.axis(), @transform, edit out)
        copied = end
      }
      :frame | :section_end => {
        if meaning is :section_end {
          _ = @renumbering.finish()
          @has_ended = true
        }

        out.extend(bytes[copied..start])
        copied = end
        @drops_blanks = true
      }
      :unit(_) => panic("the unit comes before DATA")
    }
  })

  out.extend(model.bytes_since(copied))
}
