// The drawing's unit is a tenth of a meter.
import ../rules/scaffold { bay_meters, level_meters }

pub const meter = 10
pub const bay_width = bay_meters * meter
pub const level_height = level_meters * meter
