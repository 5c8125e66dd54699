// Flat shapes, as SVG. One unit is a tenth of a millimeter.

pub data Point { x: Int, y: Int }
