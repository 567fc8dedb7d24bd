// Random numbers in the shapes that the world needs them.
import math { tau }
import random { Rng }
import shading { Vec2, direction, mix }

pub fn between(edit rng: Rng, low: F32, high: F32) -> F32 { mix(low, high, F32(rng.float())) }

pub fn any_direction(edit rng: Rng) -> Vec2 { direction(between(edit rng, 0, tau)) }
