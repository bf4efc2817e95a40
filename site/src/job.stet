// What the miller has to deliver, and what his grinder can do.
import json { Json }
import ./units { Microns, Percent, Rate }

pub data Job {
  feed: Rate,
  // The most that the grinder can take, counting what comes back.
  capacity: Rate,
  // At least `target_share` of the bag has to be finer than `target_size`.
  target_share: Percent,
  target_size: Microns,
  dust_size: Microns,
  // The part of its remaining aroma that powder loses in each pass through the grinder.
  aroma_loss: Percent,
}

pub Job is Json
