# Late Crop Survey Returns

An HTTP service that tracks the crop returns that sampled villages owe, and says which of the
missing ones hold up a district's estimate.
