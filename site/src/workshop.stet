// The radio that's being mended, and the plate on the bench.
import ./rules/dial { Dial }
import ./rules/model { Model }
import ./rules/overlap { curve_of }
import ./rules/plate { Plate }

pub var model = Model.wren
pub var plate = Plate(:wren)

pub live dial = Dial(@model, 1)
pub live curve = curve_of(@plate)
