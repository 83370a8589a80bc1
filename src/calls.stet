// The places that the writer's story calls at.
import ./grid { Pixel }

// The city has to arrive at a step from `earliest` to `latest`, and stay for `rest` more steps.
pub data Call { name: Text, pixel: Pixel, earliest: Size, latest: Size, rest: Size }
