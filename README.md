# Content Model Changes

An HTTP service for structured content, whose model is itself drafted, tried against real material
and published along with its conversions.
