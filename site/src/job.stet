// What the miller has to deliver, whichever setting and screen he uses.
import json { Json }
import ./units { Microns, Percent, Rate }

pub data Job {
  feed: Rate,
  // At least `target_share` of the bag has to be finer than `target_size`.
  target_share: Percent,
  target_size: Microns,
  dust_size: Microns,
  // The most of the bag that may be finer than `dust_size`, if there's a limit.
  dust_limit: Percent? = none,
}

pub Job is Json
