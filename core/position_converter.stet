// Converts the positions of a game that has no symmetries to numbers and back, each way by the
// fastest method that suits the game. They all give the same numbers. bench/README.md says which
// games get which method, and how fast each is.

import ./encoder { Encoder, encoder_for }
import ./general { GeneralConverter }
import ./layered_decoder { LayeredDecoder, layered_decoder_for }
import ./layers { Layer, layers_of }
import ./plan { Plan }
import ./position { Position }
import ./sparse_decoder { SparseDecoder, sparse_decoder_for }
import ./subsets { Run }
import ./tables { Tables }

pub type PositionConverter {
  pub readonly general: GeneralConverter,
  pub readonly encoder: Encoder?,  // With none, the general method finds the numbers.
  pub readonly decoder: Decoder,
  has_positions: Bool,
}

pub type Decoder = sparse(SparseDecoder) | layered(LayeredDecoder) | general

// The plan's total has to fit in an Int.
pub fn PositionConverter.new(
  plan: Plan,
  empty: Position,
  has_positions: Bool,
) -> PositionConverter {
  claim result.general.is_for(plan, empty.group_count)

  tables = Tables(plan)
  layers = if has_positions { layers_of(plan.steps, tables, empty) } else { none }
  var encoder: Encoder? = none, decoder: Decoder = :general
  if layers is some(found) {
    encoder = encoder_for(found, empty)
    decoder = decoder_for(found, empty.board_size)
  }

  PositionConverter {
    general: GeneralConverter(plan, tables, empty),
    encoder,
    decoder,
    has_positions,
  }
}

fn decoder_for(layers: [Layer], board_size: Size) -> Decoder {
  if sparse_decoder_for(layers) is some(decoder) { return :sparse(decoder) }
  if layered_decoder_for(layers, board_size) is some(decoder) { return :layered(decoder) }
  :general
}

// Returns a position's number among those of its turn. It has to have the game's shape.
pub inline fn PositionConverter.number_of(self, position: Position) -> Int? {
  if @encoder is some(encoder) { return encoder.number_of(position) }
  if @has_positions { @general.number_of(position) } else { none }
}

// Overwrites the pieces of a position that has the game's shape and no spilled reserve.
pub inline fn PositionConverter.load(self, number: Int, edit position: Position) {
  match @decoder {
    :sparse(decoder) => decoder.load(number, edit position)
    :layered(decoder) => decoder.load(number, edit position)
    :general => _ = @general.load_run(number, edit position)
  }
}

// The same, and also returns the run that the position is in.
pub inline fn PositionConverter.load_run(self, number: Int, edit position: Position) -> Run {
  match @decoder {
    :sparse(decoder) => decoder.load_run(number, edit position)
    :layered(decoder) => decoder.load_run(number, edit position)
    :general => @general.load_run(number, edit position)
  }
}
